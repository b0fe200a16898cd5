// What a client calls a plan, a floor, a wall or anything else that it sends.
pub type Name = Text where 1 <= it.size <= 100

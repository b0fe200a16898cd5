{"id":1,"op":"set_recipes","plan":"house","materials":[{"id":"paint","unit":"L","pack":5},{"id":"stud","unit":"piece","pack":10}],"recipes":[{"id":"painted","uses":[{"material":"paint","amount":2,"per":12,"of":"finish_area"}]},{"id":"studs","uses":[{"material":"stud","amount":1,"per":0.6,"of":"framing_length"}]}]}
{"id":2,"op":"set_floor","plan":"house","floor":"ground","height":2500,"room_recipe":"painted","wall_recipe":"studs"}
{"id":3,"op":"draw","plan":"house","floor":"ground","put":[{"type":"wall","id":"south","from":[0,0],"to":[6000,0]},{"type":"wall","id":"east","from":[6000,0],"to":[6000,3000]},{"type":"wall","id":"north","from":[6000,3000],"to":[0,3000]},{"type":"wall","id":"west","from":[0,3000],"to":[0,0]},{"type":"wall","id":"shared","from":[4000,0],"to":[4000,3000]}]}
{"id":4,"op":"draw","plan":"house","floor":"ground","put":[{"type":"door","id":"way","wall":"shared","offset":100,"width":900,"height":2000},{"type":"label","id":"den","at":[1000,1000]},{"type":"label","id":"porch","at":[7000,1000]}]}
{"id":5,"op":"totals","plan":"house"}
{"id":6,"op":"room","plan":"house","floor":"ground","at":[5000,1000]}

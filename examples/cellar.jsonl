{"type":"start","level":"cellar","cells":{"4,1":"goal","1,0":"switch-off","2,1":"crate#1","0,1":"player","steps":0}}
{"type":"move","move":"right","cells":{"0,1":null,"steps":1,"1,1":"player"}}
{"type":"move","move":"right","cells":{"2,1":"player","1,1":null,"steps":2,"3,1":"crate#1"}}
{"type":"restart"}
{"type":"move","move":"down","cells":{"0,1":null,"steps":1,"0,2":"player"}}
{"type":"move","move":"right","cells":{"0,2":null,"steps":2,"1,2":"player"}}
{"type":"move","move":"up","cells":{"1,2":null,"steps":3,"1,1":"player"}}
{"type":"move","move":"left","cells":{"1,1":null,"steps":4,"0,1":"player"}}
{"type":"move","move":"right","cells":{"0,1":null,"steps":5,"1,1":"player"}}
{"type":"move","move":"up","cells":{"1,0":["switch-on","player"],"1,1":null,"steps":6}}
{"type":"move","move":"down","cells":{"1,0":"switch-on","steps":7,"1,1":"player"}}
{"type":"move","move":"right","cells":{"2,1":"player","1,1":null,"steps":8,"3,1":"crate#1"}}
{"type":"move","move":"down","cells":{"2,1":null,"steps":9,"2,2":"player"}}
{"type":"undo"}
{"type":"move","move":"right","cells":{"4,1":["goal","crate#1"],"3,1":"player","2,1":null,"steps":9}}

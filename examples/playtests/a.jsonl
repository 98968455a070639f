{"type":"start","level":"hall","cells":{"at":0}}
{"type":"move","move":"pull","cells":{"lever":true}}
{"type":"move","move":"pull","cells":{"lever":null}}
{"type":"move","move":"down","cells":{"at":5}}
{"type":"move","move":"right","cells":{"at":6}}
{"type":"move","move":"up","cells":{"at":2,"won":true}}

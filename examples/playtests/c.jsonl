{"type":"start","level":"hall","cells":{"at":0}}
{"type":"move","move":"down","cells":{"at":5}}
{"type":"undo"}
{"type":"move","move":"right","cells":{"at":1}}
{"type":"move","move":"up","cells":{}}

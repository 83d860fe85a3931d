{"at":"2026-11-10T09:00:00.000Z","totals":{"reported":4,"projected":4,"is_partial":true},"unfinished_day":"2026-11-10","excluded":[]}
{"at":"2026-11-10T09:00:00.000Z","region":"coast","totals":{"reported":2,"projected":2,"is_partial":true},"unfinished_day":"2026-11-10","excluded":[]}
{"at":"2026-11-10T09:00:00.000Z","region":"valley","totals":{"reported":2,"projected":2,"is_partial":true},"unfinished_day":"2026-11-10","excluded":[]}
{"at":"2026-11-10T13:00:00.000Z","totals":{"reported":22,"projected":22,"is_partial":true},"unfinished_day":"2026-11-10","excluded":[]}
{"at":"2026-11-10T13:00:00.000Z","region":"coast","totals":{"reported":9,"projected":9,"is_partial":true},"unfinished_day":"2026-11-10","excluded":[]}
{"at":"2026-11-10T13:00:00.000Z","region":"north","totals":{"reported":10,"projected":10,"is_partial":true},"unfinished_day":"2026-11-10","excluded":[]}
{"at":"2026-11-10T13:00:00.000Z","region":"valley","totals":{"reported":3,"projected":3,"is_partial":true},"unfinished_day":"2026-11-10","excluded":[]}
{"at":"2026-11-10T18:00:00.000Z","totals":{"reported":41,"projected":41,"is_partial":true},"unfinished_day":"2026-11-10","excluded":[]}
{"at":"2026-11-10T18:00:00.000Z","region":"coast","totals":{"reported":18,"projected":18,"is_partial":true},"unfinished_day":"2026-11-10","excluded":[]}
{"at":"2026-11-10T18:00:00.000Z","region":"north","totals":{"reported":15,"projected":15,"is_partial":true},"unfinished_day":"2026-11-10","excluded":[]}
{"at":"2026-11-10T18:00:00.000Z","region":"valley","totals":{"reported":8,"projected":8,"is_partial":true},"unfinished_day":"2026-11-10","excluded":[]}
{"at":"2026-11-11T09:00:00.000Z","totals":{"reported":59,"projected":1008,"is_partial":true},"unfinished_day":"2026-11-11","excluded":[]}
{"at":"2026-11-11T09:00:00.000Z","region":"coast","totals":{"reported":27,"projected":585,"is_partial":true},"unfinished_day":"2026-11-11","excluded":[]}
{"at":"2026-11-11T09:00:00.000Z","region":"north","totals":{"reported":23,"projected":260,"is_partial":true},"unfinished_day":"2026-11-11","excluded":[]}
{"at":"2026-11-11T09:00:00.000Z","region":"valley","totals":{"reported":9,"projected":163,"is_partial":false},"unfinished_day":"2026-11-11","excluded":[]}
{"at":"2026-11-11T13:00:00.000Z","totals":{"reported":144,"projected":1025,"is_partial":true},"unfinished_day":"2026-11-11","excluded":[]}
{"at":"2026-11-11T13:00:00.000Z","region":"coast","totals":{"reported":60,"projected":589,"is_partial":true},"unfinished_day":"2026-11-11","excluded":[]}
{"at":"2026-11-11T13:00:00.000Z","region":"north","totals":{"reported":58,"projected":269,"is_partial":true},"unfinished_day":"2026-11-11","excluded":[]}
{"at":"2026-11-11T13:00:00.000Z","region":"valley","totals":{"reported":26,"projected":167,"is_partial":true},"unfinished_day":"2026-11-11","excluded":[]}
{"at":"2026-11-11T18:00:00.000Z","totals":{"reported":229,"projected":1056,"is_partial":true},"unfinished_day":"2026-11-11","excluded":[]}
{"at":"2026-11-11T18:00:00.000Z","region":"coast","totals":{"reported":93,"projected":589,"is_partial":true},"unfinished_day":"2026-11-11","excluded":[]}
{"at":"2026-11-11T18:00:00.000Z","region":"north","totals":{"reported":88,"projected":287,"is_partial":true},"unfinished_day":"2026-11-11","excluded":[]}
{"at":"2026-11-11T18:00:00.000Z","region":"valley","totals":{"reported":48,"projected":180,"is_partial":true},"unfinished_day":"2026-11-11","excluded":[]}
{"at":"2026-11-12T09:00:00.000Z","totals":{"reported":245,"projected":1663,"is_partial":true},"unfinished_day":"2026-11-12","excluded":[]}
{"at":"2026-11-12T09:00:00.000Z","region":"coast","totals":{"reported":96,"projected":761,"is_partial":false},"unfinished_day":"2026-11-12","excluded":[]}
{"at":"2026-11-12T09:00:00.000Z","region":"north","totals":{"reported":96,"projected":546,"is_partial":false},"unfinished_day":"2026-11-12","excluded":[]}
{"at":"2026-11-12T09:00:00.000Z","region":"valley","totals":{"reported":53,"projected":356,"is_partial":true},"unfinished_day":"2026-11-12","excluded":[]}
{"at":"2026-11-12T13:00:00.000Z","totals":{"reported":317,"projected":1664,"is_partial":true},"unfinished_day":"2026-11-12","excluded":[]}
{"at":"2026-11-12T13:00:00.000Z","region":"coast","totals":{"reported":109,"projected":761,"is_partial":false},"unfinished_day":"2026-11-12","excluded":[]}
{"at":"2026-11-12T13:00:00.000Z","region":"north","totals":{"reported":134,"projected":547,"is_partial":true},"unfinished_day":"2026-11-12","excluded":[]}
{"at":"2026-11-12T13:00:00.000Z","region":"valley","totals":{"reported":74,"projected":356,"is_partial":true},"unfinished_day":"2026-11-12","excluded":[]}
{"at":"2026-11-12T18:00:00.000Z","totals":{"reported":390,"projected":1674,"is_partial":true},"unfinished_day":"2026-11-12","excluded":[]}
{"at":"2026-11-12T18:00:00.000Z","region":"coast","totals":{"reported":123,"projected":765,"is_partial":false},"unfinished_day":"2026-11-12","excluded":[]}
{"at":"2026-11-12T18:00:00.000Z","region":"north","totals":{"reported":170,"projected":551,"is_partial":true},"unfinished_day":"2026-11-12","excluded":[]}
{"at":"2026-11-12T18:00:00.000Z","region":"valley","totals":{"reported":97,"projected":358,"is_partial":true},"unfinished_day":"2026-11-12","excluded":[]}
{"at":"2026-11-13T09:00:00.000Z","totals":{"reported":423,"projected":1806,"is_partial":true},"unfinished_day":"2026-11-13","excluded":[]}
{"at":"2026-11-13T09:00:00.000Z","region":"coast","totals":{"reported":145,"projected":819,"is_partial":true},"unfinished_day":"2026-11-13","excluded":[]}
{"at":"2026-11-13T09:00:00.000Z","region":"north","totals":{"reported":175,"projected":603,"is_partial":false},"unfinished_day":"2026-11-13","excluded":[]}
{"at":"2026-11-13T09:00:00.000Z","region":"valley","totals":{"reported":103,"projected":384,"is_partial":false},"unfinished_day":"2026-11-13","excluded":[]}
{"at":"2026-11-13T13:00:00.000Z","totals":{"reported":573,"projected":1810,"is_partial":true},"unfinished_day":"2026-11-13","excluded":[]}
{"at":"2026-11-13T13:00:00.000Z","region":"coast","totals":{"reported":222,"projected":823,"is_partial":true},"unfinished_day":"2026-11-13","excluded":[]}
{"at":"2026-11-13T13:00:00.000Z","region":"north","totals":{"reported":216,"projected":603,"is_partial":false},"unfinished_day":"2026-11-13","excluded":[]}
{"at":"2026-11-13T13:00:00.000Z","region":"valley","totals":{"reported":135,"projected":384,"is_partial":false},"unfinished_day":"2026-11-13","excluded":[]}
{"at":"2026-11-13T18:00:00.000Z","totals":{"reported":724,"projected":1899,"is_partial":true},"unfinished_day":"2026-11-13","excluded":[]}
{"at":"2026-11-13T18:00:00.000Z","region":"coast","totals":{"reported":316,"projected":887,"is_partial":true},"unfinished_day":"2026-11-13","excluded":[]}
{"at":"2026-11-13T18:00:00.000Z","region":"north","totals":{"reported":254,"projected":620,"is_partial":false},"unfinished_day":"2026-11-13","excluded":[]}
{"at":"2026-11-13T18:00:00.000Z","region":"valley","totals":{"reported":154,"projected":392,"is_partial":false},"unfinished_day":"2026-11-13","excluded":[]}
{"at":"2026-11-14T09:00:00.000Z","totals":{"reported":729,"projected":2230,"is_partial":false},"unfinished_day":"2026-11-14","excluded":[]}
{"at":"2026-11-14T09:00:00.000Z","region":"coast","totals":{"reported":318,"projected":1223,"is_partial":false},"unfinished_day":"2026-11-14","excluded":[]}
{"at":"2026-11-14T09:00:00.000Z","region":"north","totals":{"reported":255,"projected":603,"is_partial":false},"unfinished_day":"2026-11-14","excluded":[]}
{"at":"2026-11-14T09:00:00.000Z","region":"valley","totals":{"reported":156,"projected":404,"is_partial":false},"unfinished_day":"2026-11-14","excluded":[]}
{"at":"2026-11-14T13:00:00.000Z","totals":{"reported":752,"projected":2230,"is_partial":false},"unfinished_day":"2026-11-14","excluded":[]}
{"at":"2026-11-14T13:00:00.000Z","region":"coast","totals":{"reported":328,"projected":1223,"is_partial":false},"unfinished_day":"2026-11-14","excluded":[]}
{"at":"2026-11-14T13:00:00.000Z","region":"north","totals":{"reported":262,"projected":603,"is_partial":false},"unfinished_day":"2026-11-14","excluded":[]}
{"at":"2026-11-14T13:00:00.000Z","region":"valley","totals":{"reported":162,"projected":404,"is_partial":false},"unfinished_day":"2026-11-14","excluded":[]}
{"at":"2026-11-14T18:00:00.000Z","totals":{"reported":776,"projected":2233,"is_partial":false},"unfinished_day":"2026-11-14","excluded":[]}
{"at":"2026-11-14T18:00:00.000Z","region":"coast","totals":{"reported":340,"projected":1223,"is_partial":false},"unfinished_day":"2026-11-14","excluded":[]}
{"at":"2026-11-14T18:00:00.000Z","region":"north","totals":{"reported":270,"projected":604,"is_partial":false},"unfinished_day":"2026-11-14","excluded":[]}
{"at":"2026-11-14T18:00:00.000Z","region":"valley","totals":{"reported":166,"projected":406,"is_partial":false},"unfinished_day":"2026-11-14","excluded":[]}
{"at":"2026-11-15T09:00:00.000Z","totals":{"reported":780,"projected":2150,"is_partial":false},"unfinished_day":"2026-11-15","excluded":[]}
{"at":"2026-11-15T09:00:00.000Z","region":"coast","totals":{"reported":341,"projected":1151,"is_partial":false},"unfinished_day":"2026-11-15","excluded":[]}
{"at":"2026-11-15T09:00:00.000Z","region":"north","totals":{"reported":273,"projected":597,"is_partial":false},"unfinished_day":"2026-11-15","excluded":[]}
{"at":"2026-11-15T09:00:00.000Z","region":"valley","totals":{"reported":166,"projected":402,"is_partial":false},"unfinished_day":"2026-11-15","excluded":[]}
{"at":"2026-11-15T13:00:00.000Z","totals":{"reported":798,"projected":2150,"is_partial":false},"unfinished_day":"2026-11-15","excluded":[]}
{"at":"2026-11-15T13:00:00.000Z","region":"coast","totals":{"reported":350,"projected":1151,"is_partial":false},"unfinished_day":"2026-11-15","excluded":[]}
{"at":"2026-11-15T13:00:00.000Z","region":"north","totals":{"reported":278,"projected":597,"is_partial":false},"unfinished_day":"2026-11-15","excluded":[]}
{"at":"2026-11-15T13:00:00.000Z","region":"valley","totals":{"reported":170,"projected":402,"is_partial":false},"unfinished_day":"2026-11-15","excluded":[]}
{"at":"2026-11-15T18:00:00.000Z","totals":{"reported":817,"projected":2150,"is_partial":false},"unfinished_day":"2026-11-15","excluded":[]}
{"at":"2026-11-15T18:00:00.000Z","region":"coast","totals":{"reported":362,"projected":1151,"is_partial":false},"unfinished_day":"2026-11-15","excluded":[]}
{"at":"2026-11-15T18:00:00.000Z","region":"north","totals":{"reported":283,"projected":597,"is_partial":false},"unfinished_day":"2026-11-15","excluded":[]}
{"at":"2026-11-15T18:00:00.000Z","region":"valley","totals":{"reported":172,"projected":402,"is_partial":false},"unfinished_day":"2026-11-15","excluded":[]}
{"at":"2026-11-16T09:00:00.000Z","totals":{"reported":838,"projected":2076,"is_partial":false},"unfinished_day":"2026-11-16","excluded":[]}
{"at":"2026-11-16T09:00:00.000Z","region":"coast","totals":{"reported":373,"projected":1103,"is_partial":false},"unfinished_day":"2026-11-16","excluded":[]}
{"at":"2026-11-16T09:00:00.000Z","region":"north","totals":{"reported":289,"projected":586,"is_partial":false},"unfinished_day":"2026-11-16","excluded":[]}
{"at":"2026-11-16T09:00:00.000Z","region":"valley","totals":{"reported":176,"projected":387,"is_partial":false},"unfinished_day":"2026-11-16","excluded":[]}
{"at":"2026-11-16T13:00:00.000Z","totals":{"reported":933,"projected":2076,"is_partial":false},"unfinished_day":"2026-11-16","excluded":[]}
{"at":"2026-11-16T13:00:00.000Z","region":"coast","totals":{"reported":421,"projected":1103,"is_partial":false},"unfinished_day":"2026-11-16","excluded":[]}
{"at":"2026-11-16T13:00:00.000Z","region":"north","totals":{"reported":316,"projected":586,"is_partial":false},"unfinished_day":"2026-11-16","excluded":[]}
{"at":"2026-11-16T13:00:00.000Z","region":"valley","totals":{"reported":196,"projected":387,"is_partial":false},"unfinished_day":"2026-11-16","excluded":[]}

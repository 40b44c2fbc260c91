{"seed":1,"finances":{"purse":446,"is_owner":false},"days_left":40,"rack":[],"load":{"pots":[]},"notebook":[{"wood":12,"sales":[{"piece":{"placed":{"pot":{"number":1,"form":"platter","clay":"stoneware","coating":"shino"},"corner":{"shelf":"middle","row":1,"column":6},"is_turned":false},"exposure":{"heat":1263,"ash":26,"has_shadow":true},"finish":"smoke"},"price":176,"demand_percent":100},{"piece":{"placed":{"pot":{"number":2,"form":"dish","clay":"stoneware","coating":"bare"},"corner":{"shelf":"middle","row":3,"column":5},"is_turned":false},"exposure":{"heat":1272,"ash":38,"has_shadow":false},"finish":"ashglass"},"price":32,"demand_percent":94},{"piece":{"placed":{"pot":{"number":3,"form":"jar","clay":"stoneware","coating":"tenmoku"},"corner":{"shelf":"bottom","row":1,"column":4},"is_turned":false},"exposure":{"heat":1267,"ash":41,"has_shadow":true},"finish":"teadust"},"price":142,"demand_percent":100},{"piece":{"placed":{"pot":{"number":4,"form":"teapot","clay":"porcelain","coating":"celadon"},"corner":{"shelf":"bottom","row":4,"column":5},"is_turned":true},"exposure":{"heat":1236,"ash":29,"has_shadow":false},"finish":"waterfall"},"price":84,"demand_percent":100},{"piece":{"placed":{"pot":{"number":5,"form":"bowl","clay":"stoneware","coating":"slip"},"corner":{"shelf":"top","row":1,"column":3},"is_turned":false},"exposure":{"heat":1288,"ash":17,"has_shadow":true},"finish":"toast"},"price":57,"demand_percent":100},{"piece":{"placed":{"pot":{"number":6,"form":"vase","clay":"stoneware","coating":"bare"},"corner":{"shelf":"bottom","row":1,"column":2},"is_turned":false},"exposure":{"heat":1284,"ash":53,"has_shadow":false},"finish":"ashglass"},"price":67,"demand_percent":100},{"piece":{"placed":{"pot":{"number":7,"form":"bottle","clay":"earthenware","coating":"amber"},"corner":{"shelf":"bottom","row":2,"column":7},"is_turned":false},"exposure":{"heat":1188,"ash":6,"has_shadow":false},"finish":"slumped"},"price":0,"demand_percent":100},{"piece":{"placed":{"pot":{"number":8,"form":"cup","clay":"stoneware","coating":"shino"},"corner":{"shelf":"top","row":1,"column":2},"is_turned":false},"exposure":{"heat":1323,"ash":33,"has_shadow":false},"finish":"slumped"},"price":0,"demand_percent":94},{"piece":{"placed":{"pot":{"number":9,"form":"cup","clay":"stoneware","coating":"shino"},"corner":{"shelf":"top","row":3,"column":1},"is_turned":false},"exposure":{"heat":1335,"ash":40,"has_shadow":false},"finish":"slumped"},"price":0,"demand_percent":88},{"piece":{"placed":{"pot":{"number":10,"form":"cup","clay":"stoneware","coating":"shino"},"corner":{"shelf":"top","row":2,"column":6},"is_turned":false},"exposure":{"heat":1195,"ash":2,"has_shadow":false},"finish":"snow"},"price":12,"demand_percent":100},{"piece":{"placed":{"pot":{"number":11,"form":"cup","clay":"stoneware","coating":"shino"},"corner":{"shelf":"middle","row":0,"column":2},"is_turned":false},"exposure":{"heat":1296,"ash":38,"has_shadow":false},"finish":"smoke"},"price":24,"demand_percent":94},{"piece":{"placed":{"pot":{"number":12,"form":"cup","clay":"stoneware","coating":"shino"},"corner":{"shelf":"middle","row":2,"column":3},"is_turned":false},"exposure":{"heat":1307,"ash":48,"has_shadow":false},"finish":"smoke"},"price":22,"demand_percent":88},{"piece":{"placed":{"pot":{"number":13,"form":"cup","clay":"stoneware","coating":"shino"},"corner":{"shelf":"bottom","row":3,"column":2},"is_turned":false},"exposure":{"heat":1284,"ash":53,"has_shadow":false},"finish":"smoke"},"price":21,"demand_percent":82},{"piece":{"placed":{"pot":{"number":14,"form":"cup","clay":"stoneware","coating":"shino"},"corner":{"shelf":"bottom","row":4,"column":8},"is_turned":false},"exposure":{"heat":1146,"ash":3,"has_shadow":false},"finish":"dry"},"price":4,"demand_percent":100},{"piece":{"placed":{"pot":{"number":15,"form":"cup","clay":"stoneware","coating":"shino"},"corner":{"shelf":"bottom","row":0,"column":8},"is_turned":false},"exposure":{"heat":1197,"ash":27,"has_shadow":false},"finish":"smoke"},"price":16,"demand_percent":76}]}]}
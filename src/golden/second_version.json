{"seed":1,"finances":{"purse":73,"is_owner":false},"days_left":31,"rack":[{"number":1,"form":"jar","clay":"stoneware","coating":"bare"}],"load":{"pots":[{"pot":{"number":2,"form":"bowl","clay":"stoneware","coating":"bare"},"corner":{"shelf":"top","row":0,"column":1},"is_turned":false}]},"notebook":[{"wood":11,"sales":[{"piece":{"placed":{"pot":{"number":1,"form":"cup","clay":"stoneware","coating":"bare"},"corner":{"shelf":"bottom","row":1,"column":5},"is_turned":false},"exposure":{"heat":1227,"ash":29,"has_shadow":false},"finish":"ashglass"},"price":16,"demand_percent":94},{"piece":{"placed":{"pot":{"number":2,"form":"platter","clay":"stoneware","coating":"bare"},"corner":{"shelf":"bottom","row":2,"column":7},"is_turned":false},"exposure":{"heat":1217,"ash":35,"has_shadow":true},"finish":"ashglass"},"price":134,"demand_percent":100}]}]}
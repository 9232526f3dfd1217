{"at":"2027-01-05T09:30:00.000+01:00","terminal":"madrid-14","event":"key","key":"scan"}
{"at":"2027-01-05T09:30:00.100+01:00","terminal":"madrid-14","event":"queued","id":"a1","prompt":"prize","text":"Cupón premiado con veinte euros","important":{"amount":[4,5]}}
{"at":"2027-01-05T09:30:00.150+01:00","terminal":"madrid-14","event":"started","id":"a1"}
{"at":"2027-01-05T09:30:00.550+01:00","terminal":"madrid-14","event":"word","id":"a1","number":1}
{"at":"2027-01-05T09:30:01.100+01:00","terminal":"madrid-14","event":"word","id":"a1","number":2}
{"at":"2027-01-05T09:30:01.300+01:00","terminal":"madrid-14","event":"word","id":"a1","number":3}
{"at":"2027-01-05T09:30:01.400+01:00","terminal":"madrid-14","event":"queued","id":"a2","prompt":"balance","text":"Saldo: ciento diez euros","important":{"amount":[2,3,4]}}
{"at":"2027-01-05T09:30:01.600+01:00","terminal":"madrid-14","event":"flushed"}
{"at":"2027-01-05T09:30:01.600+01:00","terminal":"madrid-14","event":"queued","id":"a3","prompt":"battery","text":"Batería baja"}
{"at":"2027-01-05T09:30:01.650+01:00","terminal":"madrid-14","event":"started","id":"a3"}
{"at":"2027-01-05T09:30:01.700+01:00","terminal":"madrid-14","event":"word","id":"a1","number":4}
{"at":"2027-01-05T09:30:02.600+01:00","terminal":"madrid-14","event":"finished","id":"a3"}
{"at":"2027-01-05T09:30:04.000+01:00","terminal":"madrid-14","event":"key","key":"repeat"}
{"at":"2027-01-05T09:30:04.050+01:00","terminal":"madrid-14","event":"queued","id":"a4","prompt":"battery","text":"Batería baja"}
{"at":"2027-01-05T09:30:04.100+01:00","terminal":"madrid-14","event":"started","id":"a4"}
{"at":"2027-01-05T09:30:05.050+01:00","terminal":"madrid-14","event":"finished","id":"a4"}
{"at":"2027-01-05T09:30:07.000+01:00","terminal":"madrid-14","event":"key","key":"correct"}
{"at":"2027-01-05T09:30:09.000+01:00","terminal":"madrid-14","event":"key","key":"scan"}
{"at":"2027-01-05T09:30:09.100+01:00","terminal":"madrid-14","event":"queued","id":"a5","prompt":"prize","text":"Cupón premiado con veinte euros","important":{"amount":[4,5]}}
{"at":"2027-01-05T09:30:09.150+01:00","terminal":"madrid-14","event":"started","id":"a5"}
{"at":"2027-01-05T09:30:11.200+01:00","terminal":"madrid-14","event":"finished","id":"a5"}
{"at":"2027-01-05T11:00:00.000+00:00","terminal":"tenerife-3","event":"queued","id":"b1","prompt":"welcome","text":"Bienvenido al sorteo del martes"}
{"at":"2027-01-05T11:00:00.050+00:00","terminal":"tenerife-3","event":"started","id":"b1"}
{"at":"2027-01-05T11:00:00.200+00:00","terminal":"tenerife-3","event":"queued","id":"b2","prompt":"total","text":"Dos cupones, total cuatro euros","important":{"quantity":[1],"amount":[4,5]}}
{"at":"2027-01-05T11:00:03.000+00:00","terminal":"tenerife-3","event":"finished","id":"b1"}
{"at":"2027-01-05T11:00:03.400+00:00","terminal":"tenerife-3","event":"started","id":"b2"}
{"at":"2027-01-05T11:00:05.600+00:00","terminal":"tenerife-3","event":"finished","id":"b2"}
{"at":"2027-01-05T11:01:00.000+00:00","terminal":"tenerife-3","event":"queued","id":"b3","prompt":"total","text":"Dos cupones, total cuatro euros","important":{"quantity":[1],"amount":[4,5]}}
{"at":"2027-01-05T11:01:00.050+00:00","terminal":"tenerife-3","event":"started","id":"b3"}
{"at":"2027-01-05T11:01:00.800+00:00","terminal":"tenerife-3","event":"word","id":"b3","number":2}
{"at":"2027-01-05T11:01:00.900+00:00","terminal":"tenerife-3","event":"key","key":"skip"}
{"at":"2027-01-05T11:01:00.940+00:00","terminal":"tenerife-3","event":"interrupted","id":"b3"}
{"at":"2027-01-05T11:01:30.000+00:00","terminal":"tenerife-3","event":"queued","id":"b4","prompt":"prize","text":"Cupón premiado con veinte euros","important":{"amount":[4,5]}}
{"at":"2027-01-05T11:01:30.050+00:00","terminal":"tenerife-3","event":"started","id":"b4"}
{"at":"2027-01-05T11:01:30.450+00:00","terminal":"tenerife-3","event":"word","id":"b4","number":1}
{"at":"2027-01-05T11:02:10.000+00:00","terminal":"tenerife-3","event":"restarted"}

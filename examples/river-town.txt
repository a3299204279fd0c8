# A town on a river. Two links that look separate both cross Mill Bridge.
hazard mill-bridge
hazard rail-tunnel
hazard high-street-duct
hazard exchange-building

site exchange in exchange-building
site market
site datacenter
site station
site hospital
site farm

link high-1   exchange   market     capacity 40 delay 0.2ms through high-street-duct
link mill-1   market     datacenter capacity 40 delay 0.3ms through mill-bridge
link mill-2   exchange   hospital   capacity 40 delay 0.4ms through mill-bridge
link campus   hospital   datacenter capacity 40 delay 0.1ms
link sidings  exchange   station    capacity 20 delay 0.5ms
link rail     station    datacenter capacity 20 delay 0.9ms through rail-tunnel
link high-2   market     station    capacity 20 delay 0.3ms
link lane     station    farm       capacity 10 delay 1.5ms

circuit bank     exchange datacenter demand 10 max-delay 2ms
circuit ticketing market  station    demand 8  max-delay 2ms
circuit imaging  exchange hospital   demand 5  max-delay 1ms
circuit sensors  exchange farm       demand 2  max-delay 5ms

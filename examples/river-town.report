Circuits: 2 protected, 2 exposed, 0 unrouted
Units reserved: 37 working, 38 spare (57 without pooling)

circuit bank: protected
  needs    10 units from exchange to datacenter within 2ms
  working  exchange -[mill-2]- hospital -[campus]- datacenter  (0.5ms)
  backup   exchange -[sidings]- station -[rail]- datacenter  (1.4ms)
  ends in  exchange-building

circuit ticketing: protected
  needs    8 units from market to station within 2ms
  working  market -[high-2]- station  (0.3ms)
  backup   market -[high-1]- exchange -[sidings]- station  (0.7ms)

circuit imaging: exposed
  needs    5 units from exchange to hospital within 1ms
  working  exchange -[mill-2]- hospital  (0.4ms)
  backup   exchange -[high-1]- market -[mill-1]- datacenter -[campus]- hospital  (0.6ms)
  shares   mill-bridge
  ends in  exchange-building
  because  paths that share less exist, but they break the delay limit

circuit sensors: exposed
  needs    2 units from exchange to farm within 5ms
  working  exchange -[sidings]- station -[lane]- farm  (2ms)
  backup   exchange -[high-1]- market -[mill-1]- datacenter -[rail]- station -[lane]- farm  (2.9ms)
  shares   site station, link lane
  ends in  exchange-building
  because  no two paths in the network share less

link     capacity  working  spare  free  spare is sized for
high-1         40        0      8    32  link high-2
mill-1         40        0      5    35  link mill-2
mill-2         40       15      0    25
campus         40       10      5    25  link mill-2
sidings        20        2     10     8  mill-bridge
rail           20        0     10    10  mill-bridge
high-2         20        8      0    12
lane           10        2      0     8

hazard not avoided  shared by both paths of
mill-bridge         imaging
site station        sensors
link lane           sensors

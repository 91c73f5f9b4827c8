system/hostname annex
vlan[10]
vlan[10]/name staff
port[1]
port[1]/enabled true
port[1]/mode access
port[1]/vlan 10
port[2]
port[2]/mode trunk
port[2]/tagged[10]

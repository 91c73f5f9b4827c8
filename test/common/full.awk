# Prints the largest settings that the sample switch can have: all 48 ports carry all 4,094 virtual
# networks, which is 204,797 settings.
BEGIN {
  print "system/hostname core"
  for (v = 1; v <= 4094; v++) print "vlan[" v "]\nvlan[" v "]/name net" v
  for (p = 1; p <= 48; p++) {
    print "port[" p "]\nport[" p "]/mode trunk"
    for (v = 1; v <= 4094; v++) print "port[" p "]/tagged[" v "]"
  }
}

# Writes the largest settings to $work/full.conf. This comes after setup.sh.
awk -f test/common/full.awk > "$work/full.conf"

delete_ports() { seq -f 'delete port[%.0f]' 48; }

# These edits take 204,796 steps, and leave just the hostname. The networks come first, though the
# ports are still on them.
delete_everything() {
  seq -f 'delete vlan[%.0f]' 4094
  delete_ports
}

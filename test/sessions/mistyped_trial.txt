Committed 10 steps.
> set port[1]/enabled false
> plan
1. change port[1]/enabled from true to false
> trial 60s
The commands are: set PATH [VALUE], delete PATH, plan, commit, discard, show, save FILE,
trial SECONDS in place of commit, and then confirm, cancel or abandon. To simulate, there are
wait SECONDS, restart, and to make the Nth hardware call of the next commit, trial or going back
go wrong, refuse N or timeout N.
> set system/hostname depot
> plan
1. change port[1]/enabled from true to false
2. change system/hostname from annex to depot
> commit
Nothing was done, because an earlier line wasn't understood.
Type discard and give the edits again, or check the plan and put it on trial.
> trial 60
Committed 2 steps.
This is a trial. The switch goes back unless it's confirmed within 60 seconds.
> confirm
The trial is confirmed.
> set vlan[20]
> plan
1. create vlan[20]
> commit
Committed 1 step.
(exit 1)

Committed 10 steps.
> st port[2]/tagged[20]
The commands are: set PATH [VALUE], delete PATH, plan, commit, discard, show, save FILE,
trial SECONDS in place of commit, and then confirm, cancel or abandon. To simulate, there are
wait SECONDS, restart, and to make the Nth hardware call of the next commit, trial or going back
go wrong, refuse N or timeout N.
> set vlan[20]
> plan
1. create vlan[20]
> commit
Nothing was done, because an earlier line wasn't understood.
Type discard and give the edits again, or check the plan and put it on trial.
> discard
> set vlan[20]
> help
The commands are: set PATH [VALUE], delete PATH, plan, commit, discard, show, save FILE,
trial SECONDS in place of commit, and then confirm, cancel or abandon. To simulate, there are
wait SECONDS, restart, and to make the Nth hardware call of the next commit, trial or going back
go wrong, refuse N or timeout N.
> plan
1. create vlan[20]
> commit
Committed 1 step.
> set vlan[30]
> plan
1. create vlan[30]
> trial 0
Nothing was done, because the limit has to be 1 to 86,400 seconds.
> commit
Nothing was done, because a trial was refused for its limit.
Type discard and give the edits again, or check the plan and put it on trial.
(exit 1)

# n2 misses a deletion, and crashes during the first attempt to repair it.
put 0..10 tea
repair 0..10
wait 10

isolate n2
delete 3
rejoin n2
repair 0..10
wait 1
crash n2
wait 200
restart n2
wait 20
get 3

repair 0..10
wait 10
merge on n0
status

# The marker can go once every owner has merged away the value under it.
merge
markers
purge
wait 10
markers
get 3

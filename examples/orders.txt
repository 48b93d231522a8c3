# A team reads orders. A third member joins, one crashes, and one is cut off for a while.
topic orders 6
topic refunds 2

consumer ann orders refunds
consumer bob orders
consumer cy  orders refunds

network loss 10% duplicates 5% delay 5ms..80ms

at 0s  join ann bob
at 5s  join cy
at 10s crash bob
at 18s cut cy
at 24s heal cy
end 30s

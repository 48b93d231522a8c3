topic orders 2
consumer ann orders
consumer bob orders
network delay 10ms
at 0s   join ann
at 2s   join bob
at 4.3s crash bob
end 10s

# Three consumers restart in turn under a long timeout, which is put back before a real crash.
topic orders 6

consumer ann orders
consumer bob orders
consumer cy orders

network delay 10ms

at 0s  join ann bob cy
at 9s  timeout 10s
at 10s crash ann
at 16s join ann
at 20s crash bob
at 26s join bob
at 30s crash cy
at 36s join cy
at 40s timeout 3s
at 45s crash bob
end 60s

# 40 orders arrive each second, and a consumer can read 30. Does a second one help?
topic orders 4

consumer ann orders
consumer bob orders

network delay 10ms

at 0s  traffic orders 10/s
at 0s  speed ann bob 30/s
at 0s  join ann
at 10s join bob
end 25s

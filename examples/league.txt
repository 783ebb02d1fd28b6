# A made-up league, in which each pair of teams has met four times. Oldest results come first.
Harbour Town:  WWLWW WWWWW WLWLL LLDWL
Northgate:     WWDLL LDWDL DDWWW WDLLW
Rovers:        LLLLW WDLLD WDLWD WDWLL
Mill Lane:     WDWWL LWLDL LWLLL LLDWW
Castle United: LLWWW WLWLW DWWLW LWLWL
Eastfield:     LDDLL LLLWD LLLWD WWWLW

license,clip,channels,from,until,plays,free_repeats,repeat_hours,repeat_channel
NR-101,Atlantic convoy,One;Two,2026-06-01,2027-02-28,2,1,24,any
NR-188,Atlantic convoy,One,2026-09-01,2028-08-31,2,,,
FM-7,Harbor at dawn,all,2020-01-01,perpetual,unlimited,,,
PA-52,Victory parade,One,2026-01-01,2027-01-31,3,unlimited,168,same

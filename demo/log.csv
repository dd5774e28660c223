time,channel,program
2027-01-02 20:00,One,Sea Wars
2027-01-02 21:00,One,News
2027-01-03 14:00,Two,Sea Wars
2027-01-04 09:00,One,Sea Wars
2027-01-05 20:00,Two,Coming Home

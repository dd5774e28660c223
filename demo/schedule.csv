time,channel,program
2027-01-23 20:00,One,The War Years
2027-02-20 20:00,One,The War Years
2027-03-06 20:00,One,Sea Wars

london/street,79460123,90
london/street,+442079460123,90
leeds/street,128002079460123,90
london/acme,205,30
london/acme,90012025550123,61
london/street,0207946,45
london/acme,555,10

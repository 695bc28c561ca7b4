
3905330578 11703 24 2 5602

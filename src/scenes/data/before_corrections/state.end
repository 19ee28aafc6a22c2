
1368285578 23650 26 2 5788

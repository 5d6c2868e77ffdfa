# NUMBER LATITUDE LONGITUDE
1 52.5163 13.3777
2 52.5170 13.3889
3 52.5176 13.3990
4 52.5219 13.4132
5 52.5096 13.3760
6 52.5076 13.3904
2 52.6170 13.3889

# NAME: LATITUDE LONGITUDE, LATITUDE LONGITUDE, ...
West End: 52.50 13.35, 52.50 13.39, 52.53 13.39, 52.53 13.35
Old Town: 52.50 13.39, 52.50 13.40, 52.53 13.40, 52.53 13.39

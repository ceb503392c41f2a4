code,name,latitude,longitude
BGSF,Kangerlussuaq,67.02,-50.69
BIKF,Keflavík,63.99,-22.61
CYFB,Iqaluit,63.76,-68.56
CYUL,Montréal Trudeau,45.47,-73.74
CYVR,Vancouver,49.19,-123.18
CYYZ,Toronto Pearson,43.68,-79.63
DNMM,Lagos Murtala Muhammed,6.58,3.32
EBBR,Brussels,50.90,4.48
EDDB,Berlin Brandenburg,52.36,13.50
EDDF,Frankfurt,50.03,8.57
EDDM,Munich,48.35,11.79
EFHK,Helsinki Vantaa,60.32,24.96
EGCC,Manchester,53.35,-2.28
EGKK,London Gatwick,51.15,-0.19
EGLC,London City,51.51,0.06
EGLL,London Heathrow,51.48,-0.46
EGPH,Edinburgh,55.95,-3.37
EGSS,London Stansted,51.89,0.24
EHAM,Amsterdam Schiphol,52.31,4.76
EIDW,Dublin,53.42,-6.27
EKCH,Copenhagen Kastrup,55.62,12.66
ENGM,Oslo Gardermoen,60.20,11.08
ENSB,Svalbard Longyear,78.25,15.47
ENTC,Tromsø Langnes,69.68,18.92
EPWA,Warsaw Chopin,52.17,20.97
ESSA,Stockholm Arlanda,59.65,17.92
FACT,Cape Town,-33.97,18.60
FAOR,Johannesburg O. R. Tambo,-26.13,28.24
HECA,Cairo,30.12,31.41
HKJK,Nairobi Jomo Kenyatta,-1.32,36.93
KATL,Atlanta Hartsfield-Jackson,33.64,-84.43
KDEN,Denver,39.86,-104.67
KDFW,Dallas Fort Worth,32.90,-97.04
KJFK,New York John F. Kennedy,40.64,-73.78
KLAX,Los Angeles,33.94,-118.41
KMIA,Miami,25.80,-80.29
KORD,Chicago O'Hare,41.98,-87.91
KSEA,Seattle Tacoma,47.45,-122.31
KSFO,San Francisco,37.62,-122.38
LEBL,Barcelona El Prat,41.30,2.08
LEMD,Madrid Barajas,40.47,-3.56
LFPG,Paris Charles de Gaulle,49.01,2.55
LFPO,Paris Orly,48.72,2.38
LGAV,Athens,37.94,23.94
LIRF,Rome Fiumicino,41.80,12.24
LOWW,Vienna Schwechat,48.11,16.57
LPPT,Lisbon,38.77,-9.13
LSZH,Zürich,47.46,8.55
LTFM,Istanbul,41.28,28.75
MMMX,Mexico City,19.44,-99.07
NFFN,Nadi,-17.76,177.44
NZAA,Auckland,-37.01,174.79
NZCH,Christchurch,-43.49,172.53
OMDB,Dubai,25.25,55.36
PABR,Utqiagvik Wiley Post-Will Rogers,71.28,-156.77
PANC,Anchorage Ted Stevens,61.17,-150.00
PHNL,Honolulu,21.32,-157.92
RJTT,Tokyo Haneda,35.55,139.78
RKSI,Seoul Incheon,37.46,126.44
SAEZ,Buenos Aires Ezeiza,-34.82,-58.54
SBGR,São Paulo Guarulhos,-23.44,-46.47
SCEL,Santiago,-33.39,-70.79
SKBO,Bogotá El Dorado,4.70,-74.15
VABB,Mumbai,19.09,72.87
VGHS,Dhaka Hazrat Shahjalal,23.84,90.40
VHHH,Hong Kong,22.31,113.91
VIDP,Delhi Indira Gandhi,28.57,77.10
VTBS,Bangkok Suvarnabhumi,13.69,100.75
WSSS,Singapore Changi,1.36,103.99
YMML,Melbourne,-37.67,144.84
YPPH,Perth,-31.94,115.97
YSSY,Sydney Kingsford Smith,-33.95,151.18
ZBAA,Beijing Capital,40.07,116.60

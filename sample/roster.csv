agent,activity,from,to,languages,window_from,window_to
Mona Adel,shift,08:00,16:00,Arabic English French,,
Mona Adel,rest,10:00,10:15,,,
Mona Adel,prayer,12:15,12:30,,12:00,13:15
Mona Adel,meal,13:00,13:30,,,
Karim Fawzy,shift,08:00,16:00,Arabic French,,
Karim Fawzy,coaching,10:30,11:15,,,
Karim Fawzy,meal,13:00,13:30,,,
Karim Fawzy,prayer,15:00,15:15,,15:00,16:00
Omar Said,shift,08:00,16:00,Arabic,,
Omar Said,meal,11:30,12:00,,,
Omar Said,prayer,12:15,12:30,,12:00,13:00
Omar Said,prayer,15:00,15:15,,15:00,16:00
Sara Naguib,shift,08:00,16:00,Arabic English,,
Sara Naguib,rest,09:45,10:00,,,
Sara Naguib,meal,12:30,13:00,,12:00,14:00
Youssef Hany,shift,09:00,17:00,Arabic,,
Youssef Hany,prayer,12:15,12:30,,12:00,13:30
Youssef Hany,meal,13:15,13:45,,,
Youssef Hany,prayer,15:15,15:30,,15:00,16:15
Mariam Boulos,shift,09:00,17:00,English French,,
Mariam Boulos,meal,13:00,13:30,,,
Mariam Boulos,coaching,15:00,15:45,,,
Heba Lotfy,shift,10:00,18:00,Arabic English,,
Heba Lotfy,prayer,12:30,12:45,,12:00,13:30
Heba Lotfy,meal,14:00,14:30,,,
Heba Lotfy,rest,16:30,16:45,,,
Tarek Amin,shift,12:00,20:00,Arabic,,
Tarek Amin,prayer,15:00,15:15,,15:00,16:00
Tarek Amin,meal,16:15,16:45,,,
Tarek Amin,prayer,17:15,17:30,,17:15,18:15
Nour Khalil,shift,12:00,20:00,Arabic French,,
Nour Khalil,coaching,14:00,14:45,,,
Nour Khalil,meal,17:00,17:30,,,
Nour Khalil,prayer,17:30,17:45,,17:15,18:15
Dina Samir,shift,12:00,20:00,Arabic English,,
Dina Samir,meal,16:00,16:30,,,
Dina Samir,rest,18:30,18:45,,,
Mina Girgis,shift,12:00,20:00,English,,
Mina Girgis,meal,15:45,16:15,,,
Mina Girgis,rest,18:00,18:15,,,

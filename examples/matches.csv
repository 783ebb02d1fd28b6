date,home_team,away_team,home_score,away_score
2026-08-01,Rovers,City,1,0
2026-08-01,"Hove, Albion",United,2,2
2026-08-08,City,"Hove, Albion",0,1
2026-08-08,United,Rovers,3,1
2026-08-15,Rovers,"Hove, Albion",2,1
2026-08-15,City,United,0,3
2026-08-22,City,Rovers,2,0
2026-08-22,United,"Hove, Albion",0,1
2026-08-29,Rovers,United,2,1
2026-08-29,"Hove, Albion",City,0,0
2026-09-05,"Hove, Albion",Rovers,,
2026-09-05,United,City,,

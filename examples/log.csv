station,date,event,note
DALE,2024-02-12,visit,new battery
HILL,2024-03-01,antenna,storm damage
MOSS,2024-03-01,antenna,storm damage

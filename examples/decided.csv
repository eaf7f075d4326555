species,collection,latitude,longitude,decision
Mantella baroni,Old College,20.412,47.655,wrong
Mantella baroni,Old College,19.87,48.02,right

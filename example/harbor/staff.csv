address,given,middle,family,started,aliases
jsmith@harbor.example,John,Alan,Smith,2016-04-01,john@harbor.example
mgarcia@harbor.example,María,,García,2012-09-17,
sobrien@harbor.example,Siobhán,,O'Brien,2009-02-02,

address,given,middle,family,started,aliases
John.Smith@pine.example,John,,Smith,2011-06-13,
maria.garcia@pine.example,Maria,,Garcia,2021-01-11,
jurgen@pine.example,Jürgen,,Weiß,,jw@pinelabs.example
dewi@pine.example,Dewi,,,2018-08-20,

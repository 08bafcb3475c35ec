address,aliases,members
sales@pine.example,,john.smith@pine.example dewi@pine.example
admin@pine.example,,maria.garcia@pine.example jw@pinelabs.example
all@pine.example,,sales@pine.example admin@pine.example

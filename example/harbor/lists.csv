address,aliases,members
sales@harbor.example,,jsmith@harbor.example mgarcia@harbor.example
all@harbor.example,staff@harbor.example,sales@harbor.example john@harbor.example ceo@harbor.example

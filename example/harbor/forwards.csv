address,targets
ceo@harbor.example,sobrien@harbor.example

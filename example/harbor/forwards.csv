address,targets
ceo@harbor.example,sobrien@harbor.example
postmaster@harborpine.example,jsmith@harbor.example
abuse@harborpine.example,postmaster@harborpine.example

address,targets
invoices@pine.example,maria.garcia@pine.example books@accountants.example

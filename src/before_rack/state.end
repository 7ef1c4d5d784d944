
2868485182 12776 16 2 5560

region,town,postcode,job,age,income
north,Oban,PA34,nurse,34,31000
north,Oban,PA34,nurse,41,34500
north,Oban,PA34,nurse,29,28000
north,Oban,PA34,nurse,52,39000
north,Wick,KW1,fisher,45,27000
north,Wick,KW1,fisher,38,25500
north,Wick,KW1,fisher,57,30000
north,Wick,KW1,fisher,23,
north,Oban,PA34,judge,61,120000
south,Rye,TN31,teacher,36,38000
south,Rye,TN31,teacher,48,44000
south,Rye,TN31,teacher,27,32000
south,Rye,TN31,teacher,55,47500
south,Deal,CT14,pilot,44,88000
south,Hythe,CT21,vet,39,56000
isles,Uig,IV51,doctor,50,91000

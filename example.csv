branch,members,minimum,cap
Capital,9140,,8
Harbour,3215,,
Uplands,1870,,
Riverside,1105,,
Moor,430,,
Isles,95,1,

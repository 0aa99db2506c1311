branch,members,held
A,50,3
B,20,2
C,20,0

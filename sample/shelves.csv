shelf,first,last,first author,first title
A1,000,199,,
A2,200,399,,
A3,400,539,,
A4,540,599,,
B1,600,629,,
B2,630,641.4,,
B3,641.5,641.59,,
B4,641.6,699,,
C1,700,799,,
C2,800,899,,
C3,900,939,,
C4,940,999,,
Fiction 1,FIC A,FIC G,,
Fiction 2,FIC H,FIC PAT,,
Patterson,FIC PAT,FIC PAT,"Patterson, James",Cross
Fiction 3,FIC PAT,FIC Z,"Patterson, James",The Quickie
Kids 1,J 000,J 599,,
Kids 2,J 600,J 999,,
Kids 3,J FIC A,J FIC Z,,
Desk,REF 000,REF 999,,

call number,title,author,status
005.133 KER,The C Programming Language,Brian Kernighan,in
027.479 ORL,The Library Book,Susan Orlean,in
146.7 DEN,Darwin's Dangerous Idea,Daniel Dennett,in
153.42 KAH,"Thinking, Fast and Slow",Daniel Kahneman,on loan
155.232 CAI,Quiet,Susan Cain,in
188 MAR,Meditations,Marcus Aurelius,in
292.13 HAM,Mythology,Edith Hamilton,in
303.4 DIA,"Guns, Germs, and Steel",Jared Diamond,in
330 LEV,Freakonomics,Steven Levitt,in
363.738 CAR,Silent Spring,Rachel Carson,in
398.2 GRI,Household Tales,Jacob Grimm,in
420.9 BRY,The Mother Tongue,Bill Bryson,in
428.2 TRU,"Eats, Shoots & Leaves",Lynne Truss,in
461.5 MAD,Magic Key to Spanish,Margarita Madrigal,in
510 ELL,How Not to Be Wrong,Jordan Ellenberg,in
520 SAG,Cosmos,Carl Sagan,in
523.1 HAW,A Brief History of Time,Stephen Hawking,in
530 ROV,Seven Brief Lessons on Physics,Carlo Rovelli,on loan
546 KEA,The Disappearing Spoon,Sam Kean,in
576.82 DAR,On the Origin of Species,Charles Darwin,in
579.5 SHE,Entangled Life,Merlin Sheldrake,in
594.56 MON,The Soul of an Octopus,Sy Montgomery,in
598.944 MAC,H Is for Hawk,Helen Macdonald,in
612 BRY,The Body,Bill Bryson,in
612.821 WAL,Why We Sleep,Matthew Walker,on loan
614.514 JOH,The Ghost Map,Steven Johnson,in
614.518 BAR,The Great Influenza,John Barry,in
616.994 MUK,The Emperor of All Maladies,Siddhartha Mukherjee,in
629.13 MCC,The Wright Brothers,David McCullough,in
635 BAR,Square Foot Gardening,Mel Bartholomew,in
636.7 HOR,Inside of a Dog,Alexandra Horowitz,in
641.013 FIS,The Art of Eating,M. F. K. Fisher,in
641.22 ROB,The 24-Hour Wine Expert,Jancis Robinson,in
641.3 POL,The Omnivore's Dilemma,Michael Pollan,in
641.3373 HOF,The World Atlas of Coffee,James Hoffmann,in
641.5 LOP,The Food Lab,J. Kenji López-Alt,in
641.5 NOS,"Salt, Fat, Acid, Heat",Samin Nosrat,on loan
641.5 ROM,Joy of Cooking,Irma Rombauer,in
641.555 CLA,Dinner,Melissa Clark,in
641.5636 OTT,Plenty,Yotam Ottolenghi,in
641.5944 CHI,The Way to Cook,Julia Child,in
641.5944 DAV,French Provincial Cooking,Elizabeth David,on loan
641.5945 HAZ,Essentials of Classic Italian Cooking,Marcella Hazan,in
641.5946 ROD,The Food of Spain,Claudia Roden,in
641.5951 DUN,Every Grain of Rice,Fuchsia Dunlop,in
641.5954 JAF,An Invitation to Indian Cooking,Madhur Jaffrey,in
641.5972 KEN,The Art of Mexican Cooking,Diana Kennedy,away
641.66 FEA,The River Cottage Meat Book,Hugh Fearnley-Whittingstall,in
641.815 FOR,Flour Water Salt Yeast,Ken Forkish,in
641.86 SAF,Dessert Person,Claire Saffitz,in
648 KON,The Life-Changing Magic of Tidying Up,Marie Kondo,in
658.4 COL,Good to Great,Jim Collins,in
709 GOM,The Story of Art,E. H. Gombrich,in
741.5 MCC,Understanding Comics,Scott McCloud,in
780.904 ROS,The Rest Is Noise,Alex Ross,in
796.522 KRA,Into Thin Air,Jon Krakauer,on loan
808.02 LAM,Bird by Bird,Anne Lamott,in
811.54 OLI,Devotions,Mary Oliver,in
822.33 SHA,Hamlet,William Shakespeare,in
883.01 HOM,The Odyssey,Homer,in
909 HAR,Sapiens,Yuval Noah Harari,in
914.5 STE 2024,Italy,Rick Steves,in
919.89 LAN,Endurance,Alfred Lansing,in
937 BEA,SPQR,Mary Beard,in
940.53 FRA,The Diary of a Young Girl,Anne Frank,in
941.5 OTO,We Don't Know Ourselves,Fintan O'Toole,in
973.7 GOO,Team of Rivals,Doris Kearns Goodwin,in
FIC ACH,Things Fall Apart,Chinua Achebe,in
FIC ATW,The Handmaid's Tale,Margaret Atwood,on loan
FIC AUS,Pride and Prejudice,Jane Austen,in
FIC BRO,Jane Eyre,Charlotte Brontë,in
FIC GAR,One Hundred Years of Solitude,Gabriel García Márquez,in
FIC ISH,The Remains of the Day,Kazuo Ishiguro,in
FIC LE GUIN,The Dispossessed,Ursula K. Le Guin,in
FIC MOR,Beloved,Toni Morrison,in
FIC ORW,Animal Farm,George Orwell,in
FIC PAT,Bel Canto,Ann Patchett,in
FIC PAT,2nd Chance,James Patterson,in
FIC PAT,10th Anniversary,James Patterson,in
FIC PAT,Cross,James Patterson,in
FIC PAT,The Jester,James Patterson,in
FIC PAT,Kiss the Girls,James Patterson,in
FIC PAT,Sail,James Patterson,on loan
FIC PAT,Zoo,"Patterson, James",in
FIC SHE,Frankenstein,Mary Shelley,in
FIC TOL,The Hobbit,J. R. R. Tolkien,in
FIC WOO,To the Lighthouse,Virginia Woolf,in
J 398.2 MCD,Anansi the Spider,Gerald McDermott,in
J 523.8 REY,Find the Constellations,H. A. Rey,in
J 567.9 BAR,"Dinosaurs, Dinosaurs",Byron Barton,on loan
J 597.3 SIM,Sharks,Seymour Simon,in
J 600 MAC,The Way Things Work,David Macaulay,in
J 641.5 KAT,Pretend Soup,Mollie Katzen,in
J 641.815 MOR,"Bread, Bread, Bread",Ann Morris,in
J 728.81 MAC,Castle,David Macaulay,in
J 811.54 SIL,Where the Sidewalk Ends,Shel Silverstein,in
J FIC DAH,Matilda,Roald Dahl,in
J FIC LIN,Pippi Longstocking,Astrid Lindgren,in
J FIC SAC,Holes,Louis Sachar,on loan
J FIC WHI,Charlotte's Web,E. B. White,in
REF 031 WOR v.1,The World Book Encyclopedia: A,,in
REF 031 WOR v.2,The World Book Encyclopedia: B,,in
REF 031 WOR v.10,The World Book Encyclopedia: I,,in
REF 912 OXF,Atlas of the World,,in

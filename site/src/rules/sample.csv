Passage,Ashby,Bruges,Corbie,Durham,Ely,Fleury,Ghent,Hereford
Line 1,In the year of the long frost,In the year of the long frost,In the year of the long frost,In the year of the long frost,In the year of the long frost,In the year of the great frost,In the year of the great frost,In the year of the long frost
Line 2,a ferryman of Orford,a ferryman of Oxford,a ferryman of Oxford,a ferryman of Orford,a ferryman of Orford,a ferryman of Orford,a ferryman of Orford,a ferryman of Oxford
Line 3,heard a bull beneath the ice.,heard a bell beneath the ice.,heard a bell beneath the ice.,heard a bull beneath the ice.,heard a bell beneath the ice.,heard a bell beneath the ice.,heard a bell beneath the ice.,heard a bell beneath the ice.
Line 4,"He woke his daughter,","He woke his daughter,","He woke his daughter,","He woke his daughter,","He called his daughter,","He called his daughter,","He called his daughter,","He called his daughter,"
Line 5,and they took a lantern,and they took a ladder,and they took a lantern,and they took a lantern,and they t[…],and they took a lantern,and they took a lantern,and they took a lantern
Line 6,and walked out on the river.,and walked out on the river.,and walked out on the river.,and walked out on the river.,and walked out on the water.,and walked out on the river.,and walked out on the river.,and walked out on the water.
Line 7,There they saw a town,There they saw a town,There they saw a town,There they saw a town,There they saw a town,There they saw a tower,There they saw a tower,There they saw a town
Line 8,"with all its candles lit,","with all its candles out,","with all its candles out,","with all its candles lit,","with all its candles lit,","with all its candles lit,","with all its candles lit,","with all its candles out,"
Line 9,and monks going in to sing.,and monks going in to sing.,and monks going in to sing.,and monks going in to sing.,and monks going in to dine.,and monks going in to dine.,and monks going in to dine.,and monks going in to dine.
Line 10,"The girl knocked three times,","The girl knocked three times,","The girl knocked thrice,","The girl knocked three times,","The girl knocked three times,","The girl knocked thrice,","The girl knocked three times,","The girl knocked three times,"
Line 11,and the abbot locked up,and the abbot looked up,and the abbot looked up,and the abbot locked up,and the abbot looked up,and the abbot looked up,and the abbot looked up,and the abbot looked up
Line 12,and asked what year it was.,and asked what year it was.,and asked what year it was.,and asked what year it was.,and asked what hour it was.,and asked what year it was.,and asked what year it was.,and asked what hour it was.
Line 13,"When she told him he wept,","When she told him he wept,","When she told him he wept,","When she told him he wept,","When she told him he slept,","When she told him he slept,",When she t[…],"When she told him he slept,"
Line 14,for they had only meant,for they had only meant,for they had only meant,for they had only meant,for they had only meant,om.,om.,for they had only meant
Line 15,to stay until the rain stopped.,to stay until the rain slowed.,to stay until the rain slowed.,to stay until the rain stopped.,to stay until the rain stopped.,to pray until the rain stopped.,to stay until the rain stopped.,to stay until the rain slowed.
Line 16,He passed up a sliver key,He passed up a silver key,He passed up a silver key,He passed up a sliver key,He passed up a golden key,He passed up a golden key,He passed up a golden key,He passed up a golden key
Line 17,"through a crack in the ice,","through a crack in the ice,",lac.,"through a hole in the ice,","through a crack in the ice,","through a crack in the ice,","through a crack in the ice,","through a crack in the ice,"
Line 18,and bade her keep it dry.,and bade her keep it dry.,lac.,and bade her keep it dry.,and bade her keep it hid.,and bade her keep it dry.,and bade her keep it dry.,and bade her keep it hid.
Line 19,"At the thaw the bell fell still,","At the thaw the bell fell still,","At the thaw the bell fell still,","At the thaw the bell fell still,","At the thaw the bell fell still,","At the dawn the bell fell still,","At the dawn the bell fell still,","At the thaw the bell fell still,"
Line 20,"but the key is at Orford yet,","but the key is at Oxford yet,","but the key is at Oxford yet,","but the key is at Orford yet,","but the key is at Orford yet,","but the key is at Orford yet,","but the key is at Orford yet,","but the key is at Oxford yet,"
Line 21,and no lock will take it.,and no lock will take it.,and no lock will take it.,and no lock will take it.,and no lock will take it.,and no lock will take it.,and no luck will take it.,lac.
Line 22,Here ends the tale.,Here ends the tale.,Here ends the tale.,lac.,Here ends the tale.,Here ends the tale.,Here ends the tale.,lac.

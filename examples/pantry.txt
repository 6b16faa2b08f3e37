tomato: passata, cherry tomatoes
5 spice, 7 up
-: salt, water
~: ripe, unsalted

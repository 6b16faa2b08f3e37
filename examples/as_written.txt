Shakshuka: 2 large eggs, 200 ml passata, 3 cloves garlic, minced, salt to taste
Stir-fry: 1 egg, 3 ripe tomatoes (cut small), 2 tsp 5 spice

# One recipe to a line. The title and its colon are optional.

Margherita pizza: flour, yeast, tomato, mozzarella, basil, olive oil, salt
Caprese salad: tomato, mozzarella, basil, olive oil
Pasta al pomodoro: pasta, tomato, basil, garlic, olive oil, parmesan, salt
Pesto linguine: pasta, basil, pine nuts, parmesan, garlic, olive oil
Green pesto: basil, pine nuts, parmesan, garlic, olive oil
Tomato and pine nut salad: tomato, basil, pine nuts, olive oil
Baked ziti: pasta, tomato, mozzarella, parmesan, basil, garlic
Lasagne: pasta, beef, tomato, mozzarella, parmesan, onion
Eggplant parmigiana: eggplant, tomato, mozzarella, parmesan, basil
Bruschetta: bread, tomato, basil, garlic, olive oil
Aglio e olio: pasta, garlic, olive oil, chili, parsley
Focaccia: flour, yeast, olive oil, rosemary, salt
Ragù: pasta, beef, onion, carrot, celery, tomato, red wine

Beef stew: beef, onion, carrot, celery, thyme, bay leaf, red wine, potato
Bourguignon: beef, red wine, onion, carrot, thyme, bay leaf, mushroom
Chicken soup: chicken, onion, carrot, celery, thyme, bay leaf, salt
Chicken stock: chicken, onion, carrot, celery, bay leaf
Coq au vin: chicken, red wine, mushroom, onion, thyme, bay leaf
Cottage pie: beef, onion, carrot, celery, potato, thyme
Lentil soup: lentils, onion, carrot, celery, bay leaf, cumin
Roast chicken: chicken, lemon, thyme, rosemary, potato
Roast potatoes: potato, rosemary, garlic, salt
Leg of lamb: lamb, rosemary, potato, mint
Mushroom soup: mushroom, cream, thyme, onion, butter
Mushrooms on toast: mushroom, cream, thyme, bread
Stroganoff: beef, mushroom, cream, onion

Fried rice: rice, egg, soy sauce, scallion, sesame oil, ginger
Mapo tofu: tofu, pork, chili, soy sauce, scallion, ginger, garlic
Dumplings: pork, cabbage, ginger, scallion, soy sauce, sesame oil, rice vinegar
Sesame noodles: noodles, soy sauce, sesame oil, rice vinegar, scallion, garlic
Smashed cucumber: cucumber, rice vinegar, sesame oil, soy sauce, garlic
Cold tofu: tofu, soy sauce, scallion, ginger, sesame oil
Tofu rice bowl: tofu, rice, soy sauce, ginger, sesame oil, rice vinegar
Ginger pork: pork, ginger, soy sauce, garlic, rice
Congee: rice, ginger, scallion, soy sauce
Dipping sauce: soy sauce, rice vinegar, ginger, scallion, garlic

Tarka dal: lentils, turmeric, cumin, ginger, ghee, coriander seed
Khichdi: lentils, rice, turmeric, cumin, ghee
Chana masala: chickpeas, cumin, coriander seed, turmeric, garam masala, ginger
Aloo gobi: potato, cauliflower, turmeric, cumin, coriander seed, garam masala
Dal makhani: lentils, ghee, garam masala, cumin, turmeric, ginger
Chicken tikka: chicken, yogurt, garam masala, turmeric, ginger, coriander seed
Rogan josh: lamb, yogurt, ghee, garam masala, cumin, coriander seed
Saag paneer: spinach, paneer, ghee, garam masala, coriander seed, turmeric

Guacamole: avocado, lime, cilantro, chili, red onion, salt
Pico de gallo: tomato, red onion, cilantro, lime, chili
Bean tacos: tortilla, black beans, avocado, lime, cilantro, cumin
Fish tacos: tortilla, cod, cabbage, lime, cilantro, avocado, chili
Huevos rancheros: tortilla, egg, black beans, chili, cilantro, avocado
Black bean salad: black beans, corn, red onion, lime, cilantro, avocado
Tortilla soup: tortilla, black beans, chili, lime, corn
Ceviche: shrimp, lime, red onion, chili, cilantro, avocado
Street corn: corn, lime, chili
Tom kha: coconut milk, lemongrass, fish sauce, lime, mushroom
Green curry: coconut milk, lemongrass, fish sauce, chili, eggplant
Laksa: coconut milk, lemongrass, fish sauce, shrimp, noodles
Tom yum: shrimp, lemongrass, fish sauce, lime, chili
Coconut shrimp: shrimp, coconut milk, lemongrass
Nước chấm: fish sauce, lime, chili, sugar

Hummus: chickpeas, tahini, lemon, garlic, olive oil, cumin
Falafel: chickpeas, parsley, cumin, tahini, lemon
Baba ganoush: eggplant, tahini, lemon, parsley, olive oil
Sabich: eggplant, tahini, chickpeas, parsley, lemon
Fatteh: eggplant, chickpeas, tahini, yogurt, lemon, parsley
Tabbouleh: bulgur, parsley, mint, lemon, olive oil, cucumber
Tzatziki: yogurt, cucumber, dill, mint, lemon
Raita: yogurt, cucumber, mint
Cold cucumber soup: cucumber, yogurt, dill, mint, feta
Village salad: cucumber, feta, tomato, dill, olive oil
Watermelon salad: watermelon, feta, mint, cucumber
Whipped feta: feta, yogurt, dill
Kofta: lamb, mint, yogurt, parsley, lemon
Lamb burgers: lamb, mint, feta, yogurt

Pound cake: flour, butter, sugar, egg, vanilla
Pancakes: flour, milk, egg, butter, sugar, baking powder, salt
Scones: flour, butter, milk, baking powder, sugar
Victoria sponge: flour, butter, sugar, egg, baking powder, vanilla, strawberry, cream
Brownies: chocolate, butter, sugar, egg, flour, walnuts
Cookies: flour, butter, sugar, egg, vanilla, chocolate, salt
Custard: milk, egg, sugar, vanilla
Muffins: flour, milk, egg, sugar, baking powder, vanilla
Chocolate mousse: chocolate, egg, cream, vanilla
Panna cotta: cream, vanilla, sugar, strawberry
Strawberry fool: strawberry, cream, vanilla
Cinnamon buns: flour, yeast, milk, butter, sugar, cinnamon, butter, sugar
Apple crumble: apple, cinnamon, oats, butter, sugar
Apple cake: apple, cinnamon, walnuts, flour, sugar, butter
Granola: oats, honey, walnuts, cinnamon
Baked apples: apple, cinnamon, honey, walnuts, oats
Bircher muesli: oats, apple, honey, walnuts
Porridge: oats, milk, honey, cinnamon

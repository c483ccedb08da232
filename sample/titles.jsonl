{"id":"m01","name":"The Locked Orangery","genre":"mystery","author":"Ada Quill","series":"Inspector Moss","narrator":"Ruth Vane","language":"en","minutes":150,"status":"available"}
{"id":"m02","name":"Death at Low Tide","genre":"mystery","author":"Ada Quill","series":"Inspector Moss","narrator":"Ruth Vane","language":"en","minutes":165,"status":"available"}
{"id":"m03","name":"The Verger's Alibi","genre":"mystery","author":"Ada Quill","series":"Inspector Moss","narrator":"Ruth Vane","language":"en","minutes":140,"status":"available"}
{"id":"m04","name":"A Poisoned Almanac","genre":"mystery","author":"Ada Quill","series":"Inspector Moss","narrator":"Ruth Vane","language":"en","minutes":175,"status":"available"}
{"id":"m05","name":"The Ninth Bell","genre":"mystery","author":"Ada Quill","series":"Inspector Moss","narrator":"Tom Ash","language":"en","minutes":155,"status":"available"}
{"id":"m06","name":"Crumbs of Evidence","genre":"mystery","author":"Ada Quill","series":"Tea Room","narrator":"Tom Ash","language":"en","minutes":95,"status":"available"}
{"id":"m07","name":"Steeped in Lies","genre":"mystery","author":"Ada Quill","series":"Tea Room","narrator":"Tom Ash","language":"en","minutes":110,"status":"available"}
{"id":"m08","name":"Fog on Pier Six","genre":"mystery","author":"Ben Okoro","series":"Harbor Nights","narrator":"Tom Ash","language":"en","minutes":170,"status":"available"}
{"id":"m09","name":"The Long Stakeout","genre":"mystery","author":"Ben Okoro","series":"Harbor Nights","narrator":"Tom Ash","language":"en","minutes":610,"status":"available"}
{"id":"m10","name":"Last Ferry Out","genre":"mystery","author":"Ben Okoro","narrator":"Ruth Vane","language":"en","minutes":120,"status":"available"}
{"id":"m11","name":"La clé du phare","genre":"mystery","author":"Célia Roux","narrator":"Inès Morel","language":"fr","minutes":130,"status":"available"}
{"id":"m12","name":"Le dernier témoin","genre":"mystery","author":"Célia Roux","narrator":"Inès Morel","language":"fr","minutes":125,"status":"hidden"}
{"id":"m13","name":"The Vanishing Act","genre":"mystery","author":"Dov Lark","narrator":"Tom Ash","language":"en","minutes":90,"status":"withdrawn"}
{"id":"s01","name":"Salt and Starlight","genre":"science fiction","author":"Eun Park","series":"Far Orbit","narrator":"Ruth Vane","language":"en","minutes":480,"status":"available"}
{"id":"s02","name":"The Quiet Engine","genre":"science fiction","author":"Eun Park","series":"Far Orbit","narrator":"Ruth Vane","language":"en","minutes":160,"status":"available"}
{"id":"h01","name":"A Short Life of Maps","genre":"history","author":"Farid Noor","narrator":"Tom Ash","language":"en","minutes":100,"status":"available"}

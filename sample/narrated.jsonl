{"id":"a1","name":"Moss One","genre":"mystery","author":"Ada","series":"Moss","narrator":"Ruth","language":"en","minutes":100,"status":"available","score":10}
{"id":"a2","name":"Moss Two","genre":"mystery","author":"Ada","series":"Moss","narrator":"Tom","language":"en","minutes":120,"status":"available","score":60}
{"id":"a3","name":"Tea One","genre":"mystery","author":"Ada","series":"Tea","narrator":"Tom","language":"fr","minutes":90,"status":"available","score":70}
{"id":"b1","name":"Ferry","genre":"mystery","author":"Ben","narrator":"Ruth","language":"en","minutes":130,"status":"available","score":80}
{"id":"b2","name":"Pier","genre":"mystery","author":"Ben","narrator":"Tom","language":"en","minutes":140,"status":"available","score":99}
{"id":"c1","name":"Phare","genre":"mystery","author":"Cy","narrator":"Ines","language":"fr","minutes":110,"status":"available","score":5}
{"id":"h1","name":"Karten","genre":"history","author":"Noor","narrator":"Ute","language":"de","minutes":200,"status":"available","score":90}

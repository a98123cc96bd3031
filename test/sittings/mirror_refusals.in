mirror
mirror xxxxxxxxxxxxxxxxxxxxxxxxxxxxxxxxxxxxxxxxx
build
mirror Sketch
yards

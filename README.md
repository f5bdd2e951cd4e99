# cutfill
Measures the earth that has to be dug out and brought in between two triangle meshes, for a program in C++.

// Numbers the pages of a hearing bundle, for a C++ program that keeps the images and prints them.

# pixelmask

Pixel-exact collisions for one-bit sprites in terrain that can be dug.

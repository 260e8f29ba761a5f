// A bird flaps on twos and then glides, past a drifting cloud.
size 48x27
frames 1-12

dusk = source dusk.ppm
white = source white.pgm

cloud_matte = source cloud.pgm
cloud = mask white by cloud_matte
soft_cloud = blur cloud by 1
drifting = shift soft_cloud by 26,3 moving -1,0
sky = layer drifting over dusk

// Only the drawings that are shown have to exist: 1, 3 and 5.
drawing = source bird/#.pgm
on_twos = hold drawing frames 1-4 every 2
gliding = hold on_twos frames 5-12
bird = mask white by gliding
flying = shift bird by 1,10 moving 3,0

final = layer flying over sky

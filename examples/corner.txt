               RRRRRRRRRRRRRRRRRRRRRR
              I######################W
              I######################W
              I######################W
              I######################W
              I######################W
              I######################W
              I######################W
              I######################W
              I######################W
              I######################W
              I######################W
              I######################W
              I######################W
 IIIIIIIIIIIIII######################W
I####################################W
I####################################W
I####################################W
I####################################W
I####################################W
I####################################W
I####################################W
I####################################W
I####################################W
I####################################W
I####################################W
I####################################W
I####################################W
I####################################W
I####################################W
I####################################W
I###################################S
I##################################S
I#################################S
I################################S
 SSSSSSSSSSSSSSSSSSSSSSSSSSSSSSSS

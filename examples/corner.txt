               RRRRRRRRRRRRRRRRRRRRRR
              I######################S
              I######################S
              I######################S
              I######################S
              I######################S
              I######################S
              I######################S
              I######################S
              I######################S
              I######################S
              I######################S
              I######################S
              I######################S
 IIIIIIIIIIIIII######################S
I####################################S
I####################################S
I####################################S
I####################################S
I####################################S
I####################################S
I####################################S
I####################################S
I####################################S
I####################################S
I####################################S
I####################################S
I####################################S
I####################################S
I####################################S
I####################################S
I###################################S
I##################################S
I#################################S
I################################S
 SSSSSSSSSSSSSSSSSSSSSSSSSSSSSSSS

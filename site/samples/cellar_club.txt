







               #############################EE###################
              #gsssssssssssssssssssss#ttttttttttttttttt#xxxxxxxx#
             #ggsssssssssssssssssssss#ttttttttttttttttt#xxxxxxxx#
            #gggsssssssssssssssssssss#ttttttttttttttttt#xxxxxxxx#
           #ggggsssssssssssssssssssss#ttttttttttttttttt#xxxxxxxx#
          #gggggsssssssssssssssssssss#ttttttttttttttttt#xxxxxxxx#
         #ggggggsssssssssssssssssssss#ttttttttttttttttt#xxxxxxxx#
        #gggggggsssssssssssssssssssssDttttttttttttttttt#xxxxxxxx#
        #gggggggsssssssssssssssssssssDttttttttttttttttt#xxxxxxxx#
        #gggggggsssssssssssssssssssssDttttttttttttttttt##########
        #gggggggsssssssssssssssssssssDttttttttttttttttt#kkkkkkkk#
        #gggggggsssssssssssssssssssss#ttttttttttttttttt#kkkkkkkk#
        #gggggggsssssssssssssssssssss#ttttttttttttttttt#kkkkkkkk#
        #gggggggsssssssssssssssssssss#tttttttttttttttttDkkkkkkkk#
        #gggggggsssssssssssssssssssss#tttttttttttttttttDkkkkkkkk#
        #gggggggsssssssssssssssssssss#ttttttttttttttttt#kkkkkkkk#
        #gggggggsssssssssssssssssssss#ttttttttttttttttt#kkkkkkkk#
        #gggggggsssssssssssssssssssss#ttttttttttttttttt#kkkkkkkk#
        #gggggggsssssssssssssssssssss############DDD#############
        #gggggggsssssssssssssssssssss#..........................E
        #gggggggsssssssssssssssssssss#..........................E
        #gggggggsssssssssssssssssssss#..........................E
        #gggggggsssssssssssssssssssss#..........................E
         #ggggggsssssssssssssssssssss#####DD#####################
          #gggggsssssssssssssssssssss#oooooooooo#
           #ggggsssssssssssssssssssss#oooooooooo#
            #gggsssssssssssssssssssss#oooooooooo#
             #ggsssssssssssssssssssss#oooooooooo#
              #gsssssssssssssssssssss#oooooooooo#
               ##################################

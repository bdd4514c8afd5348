



    #############EE#################################################
    #gggggggrrrrrrrrrrrrrrrrrrrrrrrrrrrrr#.......#ttttttttttttttttt#
    #gggggggrrrrrrrrrrrrrrrrrrrrrrrrrrrrr#.......#ttttttttttttttttt#
    #gggggggrrrrrrrrrrrrrrrrrrrrrrrrrrrrr#.......#ttttttttttttttttt#
    #gggggggrrrrrrrrrrrrrrrrrrrrrrrrrrrrrD.......#ttttttttttttttttt#
    #gggggggrrrrrrrrrrrrrrrrrrrrrrrrrrrrrD.......#ttttttttttttttttt#
    #gggggggrrrrrrrrrrrrrrrrrrrrrrrrrrrrrD.......#ttttttttttttttttt#
    #gggggggrrrrrrrrrrrrrrrrrrrrrrrrrrrrr#.......DtttttttttttttttttE
    #gggggggrrrrrrrrrrrrrrrrrrrrrrrrrrrrr#.......DtttttttttttttttttE
    #gggggggrrrrrrrrrrrrrrrrrrrrrrrrrrrrr#.......Dttttttttttttttttt#
    #gggggggrrrrrrrrrrrrrrrrrrrrrrrrrrrrr#.......#ttttttttttttttttt#
    #gggggggrrrrrrrrrrrrrrrrrrrrrrrrrrrrr#.......#ttttttttttttttttt#
    #gggggggrrrrrrrrrrrrrrrrrrrrrrrrrrrrr#.......#ttttttttttttttttt#
    #gggggggrrrrrrrrrrrrrrrrrrrrrrrrrrrrr#.......#ttttttttttttttttt#
    #gggggggrrrrrrrrrrrrrrrrrrrrrrrrrrrrr#.......#ttttttttttttttttt#
    #gggggggrrrrrrrrrrrrrrrrrrrrrrrrrrrrr#.......#ttttttttttttttttt#
    #gggggggrrrrrrrrrrrrrrrrrrrrrrrrrrrrr#.......#ttttttttttttttttt#
    #gggggggrrrrrrrrrrrrrrrrrrrrrrrrrrrrr#.......####DD#############
    #gggggggrrrrrrrrrrrrrrrrrrrrrrrrrrrrrD.......#kkkkkkkkkk#xxxxxx#
    #gggggggrrrrrrrrrrrrrrrrrrrrrrrrrrrrrD.......#kkkkkkkkkk#xxxxxx#
    #gggggggrrrrrrrrrrrrrrrrrrrrrrrrrrrrrD.......#kkkkkkkkkk#xxxxxx#
    #gggggggrrrrrrrrrrrrrrrrrrrrrrrrrrrrr#.......#kkkkkkkkkk#xxxxxx#
    #gggggggrrrrrrrrrrrrrrrrrrrrrrrrrrrrr#.......#kkkkkkkkkkDxxxxxx#
    #gggggggrrrrrrrrrrrrrrrrrrrrrrrrrrrrr#.......#kkkkkkkkkkDxxxxxx#
    ######################################.......#kkkkkkkkkk#xxxxxx#
    #............................................#kkkkkkkkkk#xxxxxx#
    #............................................#kkkkkkkkkk#xxxxxx#
    #............................................#kkkkkkkkkk#xxxxxx#
    #####DD########DD#############DD######.......###################
    #sssssssssssssssssss#cccccccccccccccc#.......#ooooooooooooooooo#
    #sssssssssssssssssss#cccccccccccccccc#.......#ooooooooooooooooo#
    #sssssssssssssssssss#cccccccccccccccc#.......#ooooooooooooooooo#
    #sssssssssssssssssss#cccccccccccccccc#.......Dooooooooooooooooo#
    #sssssssssssssssssss#cccccccccccccccc#.......Dooooooooooooooooo#
    #sssssssssssssssssss#cccccccccccccccc#.......#ooooooooooooooooo#
    #sssssssssssssssssss#cccccccccccccccc#.......#ooooooooooooooooo#
    #sssssssssssssssssss#cccccccccccccccc#.......#ooooooooooooooooo#
    #sssssssssssssssssss#cccccccccccccccc#.......#ooooooooooooooooo#
    #sssssssssssssssssss#cccccccccccccccc#.......#ooooooooooooooooo#
    #######################################EEEE#####################

Group,Note,Wings,Forewing,Wing veins,Vein tips,Waist,Waist node,Antennae,Mouthparts,Legs,Tail,Foot segments
#values,,"two pairs, one pair, absent","clear, leathery, hard, hairy","net-like, branching, few","forked, plain","narrow, broad","present, absent","thread, beaded, elbowed, bristle, feathery","chewing, piercing, reduced","walking, jumping, grasping","none, short, long, pincers","2, 3, 4, 5"
#ease,,easy,easy,tricky,hard,easy,tricky,tricky,hard,easy,tricky,hard
#parent,,,Wings,Wings,Wing veins,,Waist,,,,,
#present,,,"two pairs, one pair","two pairs, one pair",net-like,,narrow,,,,,
Ants,Formicinae,"two pairs, absent",clear,branching,,narrow,present,elbowed,chewing,walking,none,5
Ichneumon wasps,Ichneumonidae,two pairs,clear,branching,,narrow,absent,thread,chewing,walking,none,5
Termites,Isoptera,"two pairs, absent",clear,branching,,broad,,beaded,chewing,walking,short,"4, 5"
Cockroaches,Blattodea,two pairs,leathery,net-like,plain,broad,,thread,chewing,walking,short,5
Alienopterids,† Alienopteridae,two pairs,leathery,?,?,broad,,thread,chewing,walking,short,5
Mantises,Mantodea,two pairs,leathery,net-like,plain,broad,,thread,chewing,grasping,short,5
Earwigs,Dermaptera,two pairs,leathery,n/a,,broad,,thread,chewing,walking,pincers,"3, 5"
Click beetles,Elateridae,two pairs,hard,n/a,,broad,,thread,chewing,walking,none,5
Lacewings,Neuroptera,two pairs,clear,net-like,forked,broad,,thread,chewing,walking,none,5
Mayflies,Ephemeroptera,two pairs,clear,net-like,plain,broad,,bristle,reduced,walking,long,"4, 5"
Caddisflies,Trichoptera,two pairs,hairy,branching,,broad,,thread,reduced,walking,none,5
Planthoppers,Fulgoromorpha,two pairs,"clear, leathery",branching,,broad,,bristle,piercing,jumping,none,3
Biting midges,Ceratopogonidae,one pair,clear,few,,broad,,"thread, feathery",?,walking,none,5
Lake midges,Chironomidae,one pair,clear,few,,broad,,"thread, feathery",reduced,walking,none,5

{"solution":["REALISE","E#N#N#N","STARVED","P#G#O#U","EARLIER","C#A#C#E","TIMBERS"],"alternatives":[],"papers":[{"solver":"Ada Okafor","seconds":250,"marks":[[5,{"written":"Z"}]]},{"solver":"Ben Ishikawa","seconds":285,"marks":[]},{"solver":"Carys Pugh","seconds":230,"marks":[[16,"doubtful"]]},{"solver":"Dev Rao","seconds":320,"marks":[[5,{"written":"Z"}]]},{"solver":"Elin Berg","seconds":295,"marks":[[43,{"written":"E"}],[45,{"written":"P"}]]},{"solver":"Femi Cole","seconds":365,"marks":[]},{"solver":"Gus Moreau","seconds":520,"marks":[[29,"blank"],[30,"blank"],[32,"doubtful"]]},{"solver":"Hana Novak","seconds":302,"marks":[[5,"doubtful"]]},{"solver":"Ivo Marsh","seconds":450,"marks":[[43,{"written":"E"}]]},{"solver":"Jo Tan","seconds":408,"marks":[[43,{"written":"E"}],[45,{"written":"P"}]]},{"solver":"Kit Lowe","seconds":555,"marks":[[5,{"written":"Z"}],[28,"blank"],[29,"blank"],[30,"blank"],[31,"blank"],[32,"blank"],[33,"blank"],[34,"blank"]]}],"has_every_paper":false}
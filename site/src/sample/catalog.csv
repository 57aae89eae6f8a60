title|authors|genre|dewey|pages|demand|series|volume|themes|pitch
Where the Crawdads Sing|Owens, Delia|contemporary||370|5|||nature outsider justice|A girl raises herself in a Carolina marsh, and is tried for murder.
Lessons in Chemistry|Garmus, Bonnie|contemporary||390|5|||witty food outsider|A sidelined chemist turns a 1960s cooking show into a revolt.
The Midnight Library|Haig, Matt|contemporary||288|5|||warm books ideas|Every book on these shelves is a life she might have lived.
Becoming|Obama, Michelle|memoir||426|5|||family power youth|From Chicago's South Side to the White House.
The Da Vinci Code|Brown, Dan|thriller||454|5|Robert Langdon|2|puzzle art twisty|A body in the Louvre, and a trail of codes.
Angels & Demons|Brown, Dan|thriller||572|3|Robert Langdon|1|puzzle art twisty|A symbologist races a ticking clock across Rome.
Gone Girl|Flynn, Gillian|thriller||419|5|||twisty dark marriage|A wife vanishes, and neither side of the story holds.
The Seven Husbands of Evelyn Hugo|Reid, Taylor Jenkins|historical||389|5|||love art marriage|A reclusive film star finally tells the truth.
Daisy Jones & The Six|Reid, Taylor Jenkins|historical||355|3|||love art friendship|A seventies rock band remembers how it fell apart.
The Nightingale|Hannah, Kristin|historical||440|5|||war family survival|Two sisters resist in occupied France, each her own way.
The Great Alone|Hannah, Kristin|historical||440|3|||nature family survival|A damaged family winters off the grid in Alaska.
Circe|Miller, Madeline|fantasy||393|4|||myth outsider magic|The witch of the Odyssey tells it her way.
The Song of Achilles|Miller, Madeline|historical||378|4|||myth love war|The Trojan War, as the love story of Patroclus.
The Silence of the Girls|Barker, Pat|historical||293|2|||myth war dark|The Iliad, from inside the captive women's tent.
A Thousand Ships|Haynes, Natalie|historical||348|2|||myth war witty|The women of Troy each get their turn to speak.
Ariadne|Saint, Jennifer|fantasy||308|2|||myth family love|Two sisters pay for the glory of Theseus.
The Penelopiad|Atwood, Margaret|literary||199|2|||myth witty marriage|Penelope, dead and dry-witted, corrects the record.
The Handmaid's Tale|Atwood, Margaret|speculative||311|4|The Handmaid's Tale|1|dark power survival|One woman's testimony from a theocratic America.
The Testaments|Atwood, Margaret|speculative||419|3|The Handmaid's Tale|2|dark power spies|Three women, and the rot inside Gilead.
Kaikeyi|Patel, Vaishnavi|fantasy||478|2|||myth power family|The Ramayana's reviled queen makes her case.
The Witch's Heart|Gornichec, Genevieve|fantasy||359|1|||myth love magic|A banished witch loves Loki and defies Ragnarok.
Till We Have Faces|Lewis, C. S.|fantasy||313|1|||myth family ideas|Psyche's older sister brings a complaint against the gods.
Piranesi|Clarke, Susanna|fantasy||245|3|||puzzle outsider magic|A gentle man maps an endless house full of tides.
Jonathan Strange & Mr Norrell|Clarke, Susanna|fantasy||782|2|||magic witty books|Two quarreling gentlemen bring magic back to England.
The Night Circus|Morgenstern, Erin|fantasy||387|4|||magic love art|Two young magicians duel inside a black and white circus.
The Bear and the Nightingale|Arden, Katherine|fantasy||323|3|Winternight|1|myth magic outsider|A Russian girl sees the spirits her village has stopped feeding.
The Girl in the Tower|Arden, Katherine|fantasy||363|2|Winternight|2|myth magic power|Vasya rides to Moscow, disguised as a boy.
The Winter of the Witch|Arden, Katherine|fantasy||372|2|Winternight|3|myth magic war|Vasya must unite two worlds before both burn.
Spinning Silver|Novik, Naomi|fantasy||466|2|||myth magic family|A moneylender's daughter bargains with the winter king.
Uprooted|Novik, Naomi|fantasy||438|2|||magic nature love|A village girl, a cross wizard and a malevolent wood.
The Snow Child|Ivey, Eowyn|historical||386|2|||myth nature grief|Childless homesteaders build a girl out of snow.
The Golem and the Jinni|Wecker, Helene|fantasy||486|2|||myth migration friendship|Two creatures of legend meet in 1899 New York.
The House in the Cerulean Sea|Klune, TJ|fantasy||394|4|||warm outsider magic|A lonely caseworker inspects a very unusual orphanage.
Legends & Lattes|Baldree, Travis|fantasy||296|3|||warm food friendship|An orc hangs up her sword and opens a coffee shop.
The Goblin Emperor|Addison, Katherine|fantasy||446|2|||warm power outsider|An unwanted son inherits the throne, and tries kindness.
Good Omens|Pratchett, Terry & Gaiman, Neil|fantasy||400|3|||witty friendship myth|An angel and a demon mislay the Antichrist.
The Ocean at the End of the Lane|Gaiman, Neil|fantasy||181|3|||magic youth dark|A man remembers the terrible summer he was seven.
Guards! Guards!|Pratchett, Terry|fantasy||355|2|City Watch|1|witty city justice|The world's worst police force meets a dragon.
Men at Arms|Pratchett, Terry|fantasy||377|2|City Watch|2|witty city justice|New recruits, and a new and dreadful kind of weapon.
Feet of Clay|Pratchett, Terry|fantasy||357|1|City Watch|3|witty city puzzle|Someone is poisoning the Patrician, but how?
A Wizard of Earthsea|Le Guin, Ursula K.|fantasy||205|3|Earthsea|1|magic sea youth|A proud young wizard is hunted by his own mistake.
The Tombs of Atuan|Le Guin, Ursula K.|fantasy||180|2|Earthsea|2|magic dark youth|A child priestess finds a thief in her labyrinth.
The Farthest Shore|Le Guin, Ursula K.|fantasy||259|1|Earthsea|3|magic sea journey|Magic is draining away, and Ged sails to find the leak.
The Left Hand of Darkness|Le Guin, Ursula K.|speculative||304|2|||ideas journey friendship|An envoy crosses the ice of a world without fixed gender.
The Fellowship of the Ring|Tolkien, J. R. R.|fantasy||423|4|The Lord of the Rings|1|journey friendship magic|A hobbit inherits the worst ring in the world.
The Two Towers|Tolkien, J. R. R.|fantasy||352|3|The Lord of the Rings|2|journey war magic|The company is broken, and the war begins.
The Return of the King|Tolkien, J. R. R.|fantasy||416|3|The Lord of the Rings|3|journey war magic|The last stand, and the last few miles.
Harry Potter and the Sorcerer's Stone|Rowling, J. K.|fantasy||309|5|Harry Potter|1|magic youth friendship|A boy under the stairs gets a letter.
Harry Potter and the Chamber of Secrets|Rowling, J. K.|fantasy||341|4|Harry Potter|2|magic youth puzzle|Something is whispering in the walls of the school.
Harry Potter and the Prisoner of Azkaban|Rowling, J. K.|fantasy||435|3|Harry Potter|3|magic youth twisty|An escaped convict is heading for Hogwarts.
A Game of Thrones|Martin, George R. R.|fantasy||694|4|A Song of Ice and Fire|1|power war dark|Great houses scheme while winter gathers.
A Clash of Kings|Martin, George R. R.|fantasy||768|3|A Song of Ice and Fire|2|power war dark|Five kings, and one throne.
Assassin's Apprentice|Hobb, Robin|fantasy||435|2|Farseer|1|power youth magic|A royal bastard is raised to kill quietly.
Royal Assassin|Hobb, Robin|fantasy||675|2|Farseer|2|power love magic|Fitz comes home to a failing king and a hungry prince.
The Name of the Wind|Rothfuss, Patrick|fantasy||662|3|Kingkiller Chronicle|1|magic art youth|An innkeeper tells how he became a legend.
The Fifth Season|Jemisin, N. K.|fantasy||468|3|Broken Earth|1|survival dark power|A mother searches for her daughter as the world ends again.
The Obelisk Gate|Jemisin, N. K.|fantasy||410|2|Broken Earth|2|survival dark family|Mother and daughter learn their power, far apart.
The Stone Sky|Jemisin, N. K.|fantasy||416|2|Broken Earth|3|survival dark family|One would mend the world, and one would end it.
Babel|Kuang, R. F.|fantasy||545|3|||books power migration|Oxford's translators fuel an empire, until some refuse.
Rivers of London|Aaronovitch, Ben|fantasy||392|2|Rivers of London|1|witty city magic|A young constable takes a statement from a ghost.
Moon over Soho|Aaronovitch, Ben|fantasy||375|1|Rivers of London|2|witty city art|Something is killing London's jazz musicians.
The Eyre Affair|Fforde, Jasper|fantasy||374|2|Thursday Next|1|witty books puzzle|Jane Eyre has been kidnapped from her own novel.
Lost in a Good Book|Fforde, Jasper|fantasy||399|1|Thursday Next|2|witty books puzzle|Thursday is apprenticed to Miss Havisham.
Project Hail Mary|Weir, Andy|speculative||476|5|||space science friendship|A science teacher wakes up light-years from home.
The Martian|Weir, Andy|speculative||369|4|||space science survival|Stranded on Mars, with potatoes and a sense of humor.
All Systems Red|Wells, Martha|speculative||152|3|Murderbot Diaries|1|space witty outsider|A security android would rather be watching its shows.
Artificial Condition|Wells, Martha|speculative||158|2|Murderbot Diaries|2|space witty friendship|Murderbot digs up its past, with a bossy spaceship.
Rogue Protocol|Wells, Martha|speculative||158|2|Murderbot Diaries|3|space witty outsider|More humans to rescue, and one very friendly robot.
The Long Way to a Small, Angry Planet|Chambers, Becky|speculative||441|3|Wayfarers|1|space warm friendship|A mismatched crew takes a long job across the galaxy.
A Closed and Common Orbit|Chambers, Becky|speculative||365|2|Wayfarers|2|space warm outsider|A ship's mind learns to live in a body.
Children of Time|Tchaikovsky, Adrian|speculative||600|2|Children of Time|1|space science nature|Humanity's last ark finds a planet where spiders got there first.
Children of Ruin|Tchaikovsky, Adrian|speculative||597|1|Children of Time|2|space science sea|Another lost world, and this time octopuses.
Dune|Herbert, Frank|speculative||617|4|Dune|1|space power war|A desert planet, a stolen dukedom and a dangerous messiah.
Dune Messiah|Herbert, Frank|speculative||256|2|Dune|2|space power ideas|The emperor can see the future, and can't escape it.
The Three-Body Problem|Liu, Cixin|speculative||400|3|Remembrance of Earth's Past|1|space science ideas|A message sent in the Cultural Revolution is answered.
The Dark Forest|Liu, Cixin|speculative||512|2|Remembrance of Earth's Past|2|space science war|Earth has four centuries to prepare, and no secrets.
Leviathan Wakes|Corey, James S. A.|speculative||582|2|The Expanse|1|space war twisty|A missing woman brings the solar system to war.
Caliban's War|Corey, James S. A.|speculative||595|2|The Expanse|2|space war power|Something on Ganymede doesn't need a spacesuit.
Ancillary Justice|Leckie, Ann|speculative||386|2|Imperial Radch|1|space power outsider|She used to be a warship, and now she wants revenge.
The Hitchhiker's Guide to the Galaxy|Adams, Douglas|speculative||216|3|Hitchhiker's Guide|1|space witty journey|Earth is demolished on a Thursday.
The Restaurant at the End of the Universe|Adams, Douglas|speculative||250|2|Hitchhiker's Guide|2|space witty food|Dinner, with a view of the end of everything.
To Say Nothing of the Dog|Willis, Connie|speculative||434|1|||witty puzzle love|A time traveler is sent to Victorian England for a rest.
Station Eleven|Mandel, Emily St. John|speculative||333|3|||survival art grief|Actors tour the Great Lakes, twenty years after the collapse.
Klara and the Sun|Ishiguro, Kazuo|speculative||303|3|||ideas outsider family|An artificial friend studies how people love.
Never Let Me Go|Ishiguro, Kazuo|literary||288|3|||grief friendship ideas|Three friends slowly learn what their school was for.
The Remains of the Day|Ishiguro, Kazuo|literary||245|3|||age love manners|A perfect butler takes a drive, and counts the cost.
Kindred|Butler, Octavia E.|speculative||264|3|||justice family survival|A modern woman is pulled back to a Maryland plantation.
Parable of the Sower|Butler, Octavia E.|speculative||345|2|Earthseed|1|survival journey ideas|A teenager walks north through a burning California.
Exhalation|Chiang, Ted|speculative||350|2|||ideas science puzzle|Nine stories, each built around one beautiful idea.
Dark Matter|Crouch, Blake|thriller||342|3|||science twisty marriage|A physicist is abducted into the life he didn't choose.
The Thursday Murder Club|Osman, Richard|cozy||355|4|Thursday Murder Club|1|witty age friendship|Four retirees get a real murder at last.
The Man Who Died Twice|Osman, Richard|cozy||355|3|Thursday Murder Club|2|witty age spies|An ex-husband, the mafia and twenty million in diamonds.
The Bullet That Missed|Osman, Richard|cozy||342|3|Thursday Murder Club|3|witty age friendship|A cold case with no body leads to local television.
Still Life|Penny, Louise|cozy||312|3|Inspector Gamache|1|village warm art|A beloved teacher is found dead in the Quebec woods.
A Fatal Grace|Penny, Louise|cozy||311|3|Inspector Gamache|2|village warm puzzle|Nobody saw a thing at the Christmas curling match.
The Cruelest Month|Penny, Louise|cozy||311|2|Inspector Gamache|3|village warm gothic|A guest at an Easter séance is frightened to death.
The No. 1 Ladies' Detective Agency|McCall Smith, Alexander|cozy||235|3|No. 1 Ladies' Detective Agency|1|warm village witty|Mma Ramotswe sets up shop in Botswana.
Tears of the Giraffe|McCall Smith, Alexander|cozy||227|2|No. 1 Ladies' Detective Agency|2|warm village family|A mother asks after a son ten years missing.
The Sweetness at the Bottom of the Pie|Bradley, Alan|cozy||373|2|Flavia de Luce|1|witty village science|An eleven-year-old chemist finds a body in the cucumbers.
The Weed That Strings the Hangman's Bag|Bradley, Alan|cozy||364|1|Flavia de Luce|2|witty village puzzle|A puppeteer's last show ends badly.
Maisie Dobbs|Winspear, Jacqueline|cozy||294|2|Maisie Dobbs|1|war grief warm|A former battlefield nurse turns investigator in 1929.
Birds of a Feather|Winspear, Jacqueline|cozy||311|2|Maisie Dobbs|2|war grief puzzle|A runaway heiress, and old friends who keep dying.
Magpie Murders|Horowitz, Anthony|cozy||477|3|Susan Ryeland|1|puzzle books village|The last chapter is missing, and the author is dead.
Moonflower Murders|Horowitz, Anthony|cozy||580|2|Susan Ryeland|2|puzzle books twisty|A real killer's name is hidden in an old whodunit.
And Then There Were None|Christie, Agatha|crime||264|4|||puzzle twisty dark|Ten strangers on an island, and then nine.
Crooked House|Christie, Agatha|cozy||276|2|||puzzle family twisty|Three generations under one roof, and one is a poisoner.
Whose Body?|Sayers, Dorothy L.|cozy||212|2|Lord Peter Wimsey|1|puzzle witty manners|A corpse in a bathtub, wearing only pince-nez.
Clouds of Witness|Sayers, Dorothy L.|cozy||288|1|Lord Peter Wimsey|2|puzzle witty manners|Lord Peter's brother, the duke, is charged with murder.
Brat Farrar|Tey, Josephine|cozy||286|1|||puzzle family village|An impostor heir grows fond of the family he's cheating.
A Morbid Taste for Bones|Peters, Ellis|cozy||197|2|Brother Cadfael|1|village puzzle warm|A herbalist monk goes to Wales for a saint's bones.
One Corpse Too Many|Peters, Ellis|cozy||214|1|Brother Cadfael|2|war puzzle warm|Ninety-four men were hanged, and there are ninety-five bodies.
Vera Wong's Unsolicited Advice for Murderers|Sutanto, Jesse Q.|cozy||339|2|||witty age food|A tea shop owner feeds her suspects until they talk.
The Maid|Prose, Nita|cozy||304|3|||outsider warm puzzle|A meticulous hotel maid finds a guest very dead.
Killers of a Certain Age|Raybourn, Deanna|thriller||353|2|||witty age spies|Four assassins retire, and their employer objects.
In the Woods|French, Tana|crime||429|3|Dublin Murder Squad|1|dark friendship twisty|A detective returns to the wood where his friends vanished.
The Likeness|French, Tana|crime||466|2|Dublin Murder Squad|2|dark friendship gothic|A detective moves into her dead double's life.
Faithful Place|French, Tana|crime||400|2|Dublin Murder Squad|3|dark family city|The girl who stood him up never left the street.
The Dry|Harper, Jane|crime||328|3|Aaron Falk|1|village dark nature|A drought town, a dead family and an old lie.
Force of Nature|Harper, Jane|crime||326|2|Aaron Falk|2|survival dark nature|Five colleagues hike into the bush, and four come out.
The Cuckoo's Calling|Galbraith, Robert|crime||455|3|Cormoran Strike|1|city puzzle friendship|A broke detective doubts that a model jumped.
The Silkworm|Galbraith, Robert|crime||455|2|Cormoran Strike|2|city books dark|A novelist dies the way his manuscript ends.
The Girl with the Dragon Tattoo|Larsson, Stieg|crime||465|4|Millennium|1|dark outsider justice|A journalist and a hacker reopen a family's oldest wound.
The Girl Who Played with Fire|Larsson, Stieg|crime||503|3|Millennium|2|dark outsider justice|Lisbeth Salander is wanted for three murders.
Case Histories|Atkinson, Kate|crime||312|2|Jackson Brodie|1|witty family grief|Three cold cases land on one rueful detective.
Life After Life|Atkinson, Kate|historical||529|3|||war family ideas|Ursula is born in 1910, and again, and again.
Raven Black|Cleeves, Ann|crime||376|2|Shetland|1|village sea outsider|A death in the snow, and an island's ready suspect.
White Nights|Cleeves, Ann|crime||392|2|Shetland|2|village sea art|A weeping stranger dies under the midnight sun.
The Crossing Places|Griffiths, Elly|crime||303|2|Ruth Galloway|1|nature science puzzle|An archaeologist is called to bones in a salt marsh.
The Black Echo|Connelly, Michael|crime||375|3|Harry Bosch|1|city justice dark|A dead man in a drainpipe was Bosch's comrade in Vietnam.
The Black Ice|Connelly, Michael|crime||322|2|Harry Bosch|2|city justice dark|An officer's suicide points south of the border.
Devil in a Blue Dress|Mosley, Walter|crime||220|2|Easy Rawlins|1|city justice twisty|Los Angeles, 1948, and an easy job that isn't.
Bluebird, Bluebird|Locke, Attica|crime||307|2|Highway 59|1|justice village dark|A Black Texas Ranger works two deaths in one small town.
The Devotion of Suspect X|Higashino, Keigo|crime||298|2|||puzzle twisty science|A mathematician builds the perfect alibi for his neighbor.
Drive Your Plow Over the Bones of the Dead|Tokarczuk, Olga|literary||274|2|||age nature outsider|Hunters are dying, and an old woman blames the deer.
Slow Horses|Herron, Mick|thriller||329|3|Slough House|1|spies witty city|MI5's rejects get one chance to matter.
Dead Lions|Herron, Mick|thriller||348|2|Slough House|2|spies witty city|An old spy dies on a bus, and Lamb smells Moscow.
Real Tigers|Herron, Mick|thriller||343|2|Slough House|3|spies witty power|One of the slow horses is kidnapped.
Tinker Tailor Soldier Spy|Le Carré, John|thriller||381|3|Karla Trilogy|1|spies puzzle age|George Smiley is called back to find the mole.
The Honourable Schoolboy|Le Carré, John|thriller||533|1|Karla Trilogy|2|spies journey war|Smiley follows Moscow's money to Hong Kong.
The Day of the Jackal|Forsyth, Frederick|thriller||380|2|||spies power twisty|One assassin, one detective and de Gaulle.
Conclave|Harris, Robert|thriller||286|3|||power twisty ideas|The doors are locked, and the cardinals begin to vote.
Killing Floor|Child, Lee|thriller||359|4|Jack Reacher|1|outsider justice village|A drifter is arrested over breakfast. It's their mistake.
The Girl on the Train|Hawkins, Paula|thriller||323|4|||twisty dark marriage|She saw something from the window, if she could only recall it.
The Silent Patient|Michaelides, Alex|thriller||325|4|||twisty dark medicine|A painter shoots her husband and never speaks again.
Sharp Objects|Flynn, Gillian|thriller||254|3|||dark family gothic|A reporter goes home to cover two murders, and her mother.
The Guest List|Foley, Lucy|thriller||313|3|||twisty marriage puzzle|A wedding on an Irish island, a storm and a body.
The Woman in Cabin 10|Ware, Ruth|thriller||340|3|||twisty sea dark|A woman goes overboard, but nobody is missing.
Big Little Lies|Moriarty, Liane|contemporary||460|4|||twisty marriage friendship|Someone is dead after the school trivia night.
The Talented Mr. Ripley|Highsmith, Patricia|thriller||271|2|Ripley|1|dark outsider twisty|He's sent to bring a rich man home, and becomes him.
My Sister, the Serial Killer|Braithwaite, Oyinkan|thriller||226|2|||dark witty family|A Lagos nurse is tired of cleaning up after her sister.
The Secret History|Tartt, Donna|literary||559|4|||dark friendship myth|Six classics students, and the one they killed.
Rebecca|Du Maurier, Daphne|horror||410|3|||gothic marriage twisty|The new wife can't compete with the dead one.
We Have Always Lived in the Castle|Jackson, Shirley|horror||146|2|||gothic family outsider|Two sisters, and the matter of the sugar bowl.
The Haunting of Hill House|Jackson, Shirley|horror||208|2|||gothic dark outsider|Four guests, and a house that wants one of them.
Mexican Gothic|Moreno-Garcia, Silvia|horror||301|3|||gothic dark family|A socialite answers her cousin's frantic letter.
The Little Stranger|Waters, Sarah|horror||466|2|||gothic manners medicine|A country doctor attends a decaying house.
Fingersmith|Waters, Sarah|historical||511|2|||gothic twisty love|A Victorian thief is hired to swindle an heiress.
The Thirteenth Tale|Setterfield, Diane|horror||406|2|||gothic books family|A famous liar hires a biographer.
The Woman in Black|Hill, Susan|horror||164|1|||gothic grief village|A solicitor is cut off by the tide at Eel Marsh House.
The Shining|King, Stephen|horror||447|4|||gothic dark family|A family keeps an empty hotel for the winter.
The Long Walk|Bachman, Richard|horror||384|2|||dark survival youth|A hundred boys start walking, and only one may stop.
The Shadow of the Wind|Ruiz Zafón, Carlos|historical||487|3|||gothic books city|Someone in Barcelona is burning every copy of one novel.
Jane Eyre|Brontë, Charlotte|classic||507|3|||gothic love outsider|A plain governess insists on her own worth.
Frankenstein|Shelley, Mary|classic||273|2|||gothic science outsider|A student makes a life, and runs from it.
The Woman in White|Collins, Wilkie|classic||672|2|||gothic twisty marriage|A midnight meeting, and a plot to steal a life.
Pride and Prejudice|Austen, Jane|classic||432|4|||love witty manners|Five daughters, no fortune and a bad first impression.
Persuasion|Austen, Jane|classic||249|2|||love manners family|Eight years after she refused him, he's back.
North and South|Gaskell, Elizabeth|classic||521|2|||love manners justice|A parson's daughter takes on a mill owner.
Middlemarch|Eliot, George|classic||880|2|||marriage village ideas|A whole town's hopes, and two mistaken marriages.
A Room with a View|Forster, E. M.|classic||240|2|||love witty manners|A kiss in Italy unsettles a Surrey engagement.
I Capture the Castle|Smith, Dodie|classic||343|2|||youth witty love|The journal of a girl in a crumbling castle.
Cold Comfort Farm|Gibbons, Stella|classic||233|1|||witty village manners|A sensible young woman tidies up her doomed relations.
The Code of the Woosters|Wodehouse, P. G.|classic||286|2|||witty manners friendship|Bertie is told to steal a silver cow creamer.
The Enchanted April|Von Arnim, Elizabeth|classic||247|1|||warm friendship marriage|Four strangers rent an Italian castle for a month.
Excellent Women|Pym, Barbara|classic||231|1|||witty manners city|A capable spinster is drawn into the neighbors' troubles.
Lolly Willowes|Warner, Sylvia Townsend|classic||222|0|||witty village outsider|A useful aunt moves to the country and becomes a witch.
A Month in the Country|Carr, J. L.|classic||135|1|||village art grief|A veteran spends a summer uncovering a church mural.
The Summer Book|Jansson, Tove|literary||170|1|||age sea family|A girl and her grandmother share a tiny island.
To Kill a Mockingbird|Lee, Harper|classic||323|4|||justice youth village|A child watches her father defend an innocent man.
Their Eyes Were Watching God|Hurston, Zora Neale|classic||219|2|||love marriage justice|Janie marries three times, and finds her own voice.
East of Eden|Steinbeck, John|classic||601|3|||family myth ideas|Cain and Abel, twice over, in the Salinas Valley.
Moby-Dick|Melville, Herman|classic||654|2|||sea journey ideas|One captain, one whale and everything else.
The Count of Monte Cristo|Dumas, Alexandre|classic||1276|2|||justice twisty sea|A wronged sailor takes his time over revenge.
Stoner|Williams, John|classic||278|2|||books marriage grief|The quiet, whole life of a Missouri professor.
Book Lovers|Henry, Emily|romance||377|4|||love books witty|An agent keeps running into her least favorite editor.
Beach Read|Henry, Emily|romance||361|3|||love books grief|Two blocked writers swap genres for the summer.
The Flatshare|O'Leary, Beth|romance||325|2|||love warm city|They share a bed, and have never met.
The Hating Game|Thorne, Sally|romance||363|2|||love witty books|Two office enemies want the same promotion.
The Kiss Quotient|Hoang, Helen|romance||314|2|||love outsider family|An econometrician hires a tutor in romance.
Get a Life, Chloe Brown|Hibbert, Talia|romance||369|2|Brown Sisters|1|love witty warm|She has a list, and needs a rebel's help with it.
Take a Hint, Dani Brown|Hibbert, Talia|romance||361|1|Brown Sisters|2|love witty friendship|A fire drill rescue goes viral, so they play along.
Red, White & Royal Blue|McQuiston, Casey|romance||421|3|||love witty power|The president's son falls for a prince.
The Duke and I|Quinn, Julia|romance||384|3|Bridgerton|1|love manners family|A sham courtship suits them both, at first.
The Viscount Who Loved Me|Quinn, Julia|romance||376|2|Bridgerton|2|love manners witty|He's chosen a bride, and her sister objects.
The Grand Sophy|Heyer, Georgette|romance||372|1|||love manners witty|A cousin arrives with a monkey, and takes charge.
Outlander|Gabaldon, Diana|romance||850|4|Outlander|1|love war journey|A wartime nurse steps through the stones into 1743.
Dragonfly in Amber|Gabaldon, Diana|romance||743|2|Outlander|2|love war power|Claire and Jamie try to stop Culloden, from Paris.
The Rosie Project|Simsion, Graeme|romance||295|3|||love outsider witty|A geneticist draws up a questionnaire for a wife.
A Man Called Ove|Backman, Fredrik|contemporary||337|4|||warm age grief|A curmudgeon's plans are ruined by his neighbors.
Eleanor Oliphant Is Completely Fine|Honeyman, Gail|contemporary||327|4|||outsider warm friendship|A rigid, lonely life is cracked open by one kindness.
Remarkably Bright Creatures|Van Pelt, Shelby|contemporary||360|4|||warm age sea|A widow befriends an octopus who knows something.
The Unlikely Pilgrimage of Harold Fry|Joyce, Rachel|contemporary||320|2|||age journey marriage|He goes out to mail a letter, and keeps walking.
Major Pettigrew's Last Stand|Simonson, Helen|contemporary||358|2|||age village love|A retired major courts the village shopkeeper.
The Storied Life of A. J. Fikry|Zevin, Gabrielle|contemporary||260|3|||books warm grief|A sour bookseller finds a child left in his shop.
Tomorrow, and Tomorrow, and Tomorrow|Zevin, Gabrielle|contemporary||401|4|||friendship art grief|Two friends make video games for thirty years.
Where'd You Go, Bernadette|Semple, Maria|contemporary||330|3|||witty family art|A daughter traces her brilliant mother through the emails.
The Uncommon Reader|Bennett, Alan|contemporary||120|1|||books witty age|The Queen discovers the bookmobile.
Convenience Store Woman|Murata, Sayaka|contemporary||163|2|||outsider witty city|She's perfectly happy at work, and it worries everyone.
The Housekeeper and the Professor|Ogawa, Yoko|contemporary||180|2|||warm age science|A mathematician's memory lasts eighty minutes.
Little Fires Everywhere|Ng, Celeste|contemporary||338|4|||family art justice|Two mothers collide in a well-planned suburb.
The Guernsey Literary and Potato Peel Pie Society|Shaffer, Mary Ann & Barrows, Annie|historical||274|3|||books war warm|Letters from an island book club that began as an alibi.
A Gentleman in Moscow|Towles, Amor|historical||462|4|||manners warm food|A count is sentenced to life in a grand hotel.
All the Light We Cannot See|Doerr, Anthony|historical||531|5|||war youth science|A blind French girl, a German boy and a radio.
The Book Thief|Zusak, Markus|historical||552|4|||war books youth|Death narrates the life of a girl who steals books.
The Rose Code|Quinn, Kate|historical||624|3|||war spies friendship|Three Bletchley codebreakers, and one traitor.
Code Name Verity|Wein, Elizabeth|historical||343|2|||war spies friendship|A captured agent writes her confession. Read it closely.
Hamnet|O'Farrell, Maggie|historical||305|3|||grief marriage art|A Stratford boy dies, and his father writes a play.
Wolf Hall|Mantel, Hilary|historical||604|3|Thomas Cromwell|1|power ideas marriage|A blacksmith's son rises in the court of Henry VIII.
Bring Up the Bodies|Mantel, Hilary|historical||410|2|Thomas Cromwell|2|power dark marriage|The king wants to be rid of Anne Boleyn.
The Mirror & the Light|Mantel, Hilary|historical||757|2|Thomas Cromwell|3|power dark grief|Cromwell at his height, with nowhere to go but down.
Dissolution|Sansom, C. J.|crime||390|2|Matthew Shardlake|1|power puzzle gothic|Cromwell's lawyer is snowed in at a murderous monastery.
Dark Fire|Sansom, C. J.|crime||503|1|Matthew Shardlake|2|power puzzle city|Twelve days to find a lost weapon and save a girl.
The Name of the Rose|Eco, Umberto|historical||536|2|||books puzzle ideas|Monks are dying around a forbidden library.
Matrix|Groff, Lauren|historical||260|2|||power outsider ideas|Sent to a starving abbey, she builds a realm.
Girl with a Pearl Earring|Chevalier, Tracy|historical||233|3|||art youth manners|A maid in Vermeer's house learns to see.
Master and Commander|O'Brian, Patrick|historical||412|2|Aubrey and Maturin|1|sea war friendship|A captain and a surgeon meet, quarrel and set sail.
Post Captain|O'Brian, Patrick|historical||496|1|Aubrey and Maturin|2|sea love friendship|Peace, debt and courtship prove worse than the French.
Lonesome Dove|McMurtry, Larry|historical||858|2|||journey friendship nature|Two old Rangers drive cattle to Montana.
News of the World|Jiles, Paulette|historical||213|2|||journey age warm|An old newsreader takes a captive girl across Texas.
Pachinko|Lee, Min Jin|historical||490|4|||family migration survival|Four generations of a Korean family in Japan.
Homegoing|Gyasi, Yaa|historical||305|3|||family migration justice|Two half sisters' lines, from the Gold Coast onward.
The Covenant of Water|Verghese, Abraham|historical||724|3|||family medicine grief|In each generation of a Kerala family, someone drowns.
The Mountains Sing|Nguyễn, Phan Quế Mai|historical||342|1|||family war survival|A grandmother carries her family through Vietnam's century.
The Underground Railroad|Whitehead, Colson|historical||306|3|||justice journey survival|Cora runs, and the railroad has real tracks.
James|Everett, Percival|literary||303|3|||justice journey witty|Huckleberry Finn's Jim tells what really happened.
Beloved|Morrison, Toni|literary||324|3|||justice gothic family|A woman who escaped slavery is haunted by its price.
The Vanishing Half|Bennett, Brit|literary||343|3|||family justice outsider|One twin comes home, and the other passes for white.
Americanah|Adichie, Chimamanda Ngozi|literary||477|3|||migration love justice|Two young Nigerians leave, and lose each other.
The Namesake|Lahiri, Jhumpa|literary||291|2|||migration family youth|A son of Calcutta parents grows up with the wrong name.
The Kite Runner|Hosseini, Khaled|literary||371|4|||migration friendship war|A Kabul childhood, a betrayal and a way back.
Brooklyn|Tóibín, Colm|literary||262|2|||migration love family|An Irish girl has a life on each side of the ocean.
Small Things Like These|Keegan, Claire|literary||116|3|||justice village family|A coal merchant sees something at the convent.
My Brilliant Friend|Ferrante, Elena|literary||331|3|Neapolitan Novels|1|friendship youth city|Two fierce girls grow up poor in Naples.
The Story of a New Name|Ferrante, Elena|literary||471|2|Neapolitan Novels|2|friendship marriage city|Lila marries, and Lenù studies her way out.
Olive Kitteridge|Strout, Elizabeth|literary||270|3|Olive Kitteridge|1|age village marriage|A Maine town, seen around one difficult woman.
Olive, Again|Strout, Elizabeth|literary||289|2|Olive Kitteridge|2|age village grief|Olive grows old, and is surprised by it.
Gilead|Robinson, Marilynne|literary||247|2|||age family ideas|A dying preacher writes to his small son.
Our Souls at Night|Haruf, Kent|literary||179|1|||age love village|A widow asks her neighbor to come over and talk.
The Dutch House|Patchett, Ann|literary||337|3|||family grief youth|A brother and sister can't stop parking outside their old home.
Demon Copperhead|Kingsolver, Barbara|literary||548|4|||youth survival justice|David Copperfield, reborn in Appalachia.
The Overstory|Powers, Richard|literary||502|3|||nature science justice|Nine strangers are called by trees.
Orbital|Harvey, Samantha|literary||207|2|||space nature ideas|Six astronauts, and sixteen sunrises.
Educated|Westover, Tara|memoir||334|5|||family youth survival|She first entered a classroom at seventeen.
The Glass Castle|Walls, Jeannette|memoir||288|3|||family youth survival|Growing up with dazzling, hopeless parents.
Born a Crime|Noah, Trevor|memoir||288|4|||witty youth justice|A comedian's childhood as apartheid ended.
Crying in H Mart|Zauner, Michelle|memoir||239|3|||food grief migration|A daughter cooks her way back to her Korean mother.
Kitchen Confidential|Bourdain, Anthony|memoir||307|3|||food witty city|What goes on behind the swinging door.
My Life in France|Child, Julia & Prud'homme, Alex|memoir||317|2|||food marriage warm|It began with a sole meunière in Rouen.
When Breath Becomes Air|Kalanithi, Paul|memoir||228|3|||medicine grief ideas|A neurosurgeon becomes the patient.
The Year of Magical Thinking|Didion, Joan|memoir||227|2|||grief marriage ideas|The year after her husband died at the table.
H Is for Hawk|Macdonald, Helen|memoir||300|3|||nature grief books|Grieving her father, she trains a goshawk.
Wild|Strayed, Cheryl|memoir||315|3|||journey grief nature|Eleven hundred miles alone, in boots too small.
Lab Girl|Jahren, Hope|memoir||290|2|||science nature friendship|A life among plants, and one odd, loyal friend.
All Creatures Great and Small|Herriot, James|memoir||437|3|||warm village nature|A young vet meets the Yorkshire Dales.
84, Charing Cross Road|Hanff, Helene|memoir||97|2|||books friendship witty|Twenty years of letters to a London bookshop.
Braiding Sweetgrass|Kimmerer, Robin Wall|science|581.6|390|3|||nature science ideas|A Potawatomi botanist on what plants have to teach.
Entangled Life|Sheldrake, Merlin|science|579.5|352|2|||nature science ideas|Fungi make the world, and may be running it.
An Immense World|Yong, Ed|science|591.5|449|2|||nature science sea|How other animals sense what we can't.
The Soul of an Octopus|Montgomery, Sy|science|594.56|261|2|||nature sea friendship|Getting to know four octopuses, personally.
The Sound of a Wild Snail Eating|Bailey, Elisabeth Tova|science|594.38|190|1|||nature medicine warm|Bedridden, she watches a snail on her nightstand.
The Living Mountain|Shepherd, Nan|science|914.12|114|0|||nature journey ideas|A lifetime of walking into the Cairngorms.
Underland|Macfarlane, Robert|science|551.44|488|1|||nature journey myth|Down into caves, catacombs and deep time.
A Walk in the Woods|Bryson, Bill|science|917.4|276|3|||nature journey witty|Two unfit men attempt the Appalachian Trail.
Packing for Mars|Roach, Mary|science|571.09|334|2|||space science witty|Everything awkward about living in space.
The Immortal Life of Henrietta Lacks|Skloot, Rebecca|science|616.02|369|3|||medicine justice family|Her cells changed medicine, and nobody told her children.
Being Mortal|Gawande, Atul|science|362.17|282|3|||medicine age ideas|A surgeon asks what matters at the end.
Sapiens|Harari, Yuval Noah|history|909|443|4|||ideas science power|How one ape came to run the planet.
The Wager|Grann, David|history|910.45|329|4|||sea survival justice|A shipwreck, a mutiny and two rival stories.
Killers of the Flower Moon|Grann, David|history|976.6|338|3|||justice dark twisty|The Osage grew rich on oil, and began to die.
Endurance|Lansing, Alfred|history|919.89|282|3|||sea survival journey|The ice took Shackleton's ship, and not one of his men.
In the Heart of the Sea|Philbrick, Nathaniel|history|910.91|302|2|||sea survival dark|The whale attack that lay behind Moby-Dick.
Into Thin Air|Krakauer, Jon|history|796.52|332|3|||survival nature journey|One terrible day on Everest, by a man who was there.
The River of Doubt|Millard, Candice|history|918.11|416|2|||survival journey nature|Theodore Roosevelt nearly dies on an unmapped river.
Longitude|Sobel, Dava|history|526.62|184|2|||sea science outsider|A clockmaker solves the problem that beat the astronomers.
The Boys in the Boat|Brown, Daniel James|history|797.12|404|3|||friendship youth survival|Nine working-class rowers go to Hitler's Olympics.
The Devil in the White City|Larson, Erik|history|364.15|447|3|||city dark art|An architect and a killer at the Chicago World's Fair.
Say Nothing|Keefe, Patrick Radden|history|941.6|441|3|||dark war justice|One abduction opens up the Troubles.
The Spy and the Traitor|Macintyre, Ben|history|327.12|358|2|||spies power twisty|MI6 smuggles its best man out of Moscow.
A Woman of No Importance|Purnell, Sonia|history|940.54|352|2|||spies war outsider|The Gestapo's most wanted spy had a wooden leg.
The Warmth of Other Suns|Wilkerson, Isabel|history|304.8|622|2|||migration justice family|The Great Migration, through three lives.
The Library Book|Orlean, Susan|history|027.4|317|2|||books city puzzle|Who set fire to the Los Angeles Public Library?

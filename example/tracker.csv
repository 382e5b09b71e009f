Plan;Département;Artiste;Début;Fin;Statut
sh010;Layout;Amélie;1001;1108;Terminé
sh010;Animation;Benoît;1001;1108;Terminé
sh010;Couleur;Chloé;1001;1108;En cours
sh020;Layout;Amélie;1001;1120;Terminé
sh020;Animation;Élodie;1001;1080;Terminé
sh020;Animation;Élodie;1081;1120;En cours
sh020;Couleur;Chloé;1001;1120;À faire
sh030;Layout;Farid;1001;1108;Terminé
sh030;Animation;Benoît;1001;1108;Terminé
sh030;Couleur;Gaël;1001;1108;Terminé
sh040;Layout;Farid;1001;1072;Terminé
sh040;Animation;Élodie;1001;1072;En cours
sh050;Layout;Amélie;1001;1064;Terminé
sh050;Animation;Benoît;1001;1064;Terminé
sh050;Couleur;Gaël;1001;1064;Terminé
